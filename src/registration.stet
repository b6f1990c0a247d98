// What one device has registered, and until when.
import addr { Endpoint }
import ./address { Base }
import ./directory { Directory }
import ./label { Label }
import ./link { Attribute, Link }
import ./link_parser
import ./replies { Refusal }

pub type Name = Text where is_name(it)

fn is_name(text: [u8]) -> Bool {
  1 <= text.size <= 63
    and (text[0].is_letter() or text[0].is_digit())
    and text.all(c => c.is_letter() or c.is_digit() or c is '-' | '.' | '_' | ':')
}

// This is in seconds.
pub type Lifetime = Int where 1 <= it <= 4_294_967_295

const default_lifetime = 90_000

// What a device may give beside its name. Each is none if it wasn't given.
pub data Terms { base: Base? = none, lifetime: Lifetime? = none }

// The payload and the labels are kept so that the links can be made again with a new base.
pub type Registration {
  pub readonly name: Name,
  pub readonly payload: Text,
  pub readonly labels: List<Label>,
  pub readonly terms: Terms,
  pub readonly ends: MonotonicTime,
  pub readonly directory: Directory,
}

pub fn Registration.new(
  name: Name,
  payload: Str,
  labels: [Label],
  terms: Terms,
  sender: Endpoint,
  now: MonotonicTime,
) -> Registration fails Refusal {
  claim if succeeds {
    result.name == name
      and result.payload == payload
      and result.labels == labels
      and result.terms == terms
      and result.ends == now + Duration.from_seconds(terms.lifetime else 90_000)
  }

  // Its links are the payload's, in order, and each has its labels and says whose it is.
  claim if succeeds {
    link_parser.parse(payload, terms.base else Base.of_sender(sender)) returns written
      and are_named_copies(result.directory.links(), written, labels, name)
  }

  base = terms.base else (Base.of_sender(sender) catch _ { fail :bad_base })
  links = read_links(name, payload, labels, base)
  directory = Directory(links) catch _ { fail :no_room }
  ends = now + Duration.from_seconds(terms.lifetime else default_lifetime)
  Registration { name, payload, labels, terms, ends, directory }
}

// No device can pass a link off as another's, since its last attribute is its only `ep`.
spec fn are_named_copies(links: [Link], written: [Link], labels: [Label], name: Name) -> Bool {
  links.size == written.size and every i in 0..links.size {
    links[i].address == written[i].address
      and links[i].attributes
        == written[i].attributes
          + labels_for(written[i], labels)
          + [Attribute { name: "ep", value: :quoted(name.bytes) }]
      and every attribute in written[i].attributes { attribute.name != "ep" }
  }
}

spec fn labels_for(link: Link, labels: [Label]) -> [Attribute] {
  labels
    .filter(label => every own in link.attributes { own.name != label.attribute.name })
    .map(label => label.attribute)
}

fn read_links(name: Name, payload: Str, labels: [Label], base: Base) -> List<Link> fails Refusal {
  claim if succeeds {
    link_parser.parse(payload, base) returns written
      and are_named_copies(result, written, labels, name)
  }

  // A label never adds another value to an attribute that the device wrote itself.
  claim if succeeds {
    link_parser.parse(payload, base) returns written and every i in 0..written.size {
      every own in written[i].attributes, sent in result[i].attributes {
        if sent.name == own.name { written[i].attributes.has(sent) }
      }
    }
  }

  // Whoever filters on a label's name misses none of the device's links.
  claim if succeeds {
    every link in result, label in labels {
      any sent in link.attributes { sent.name == label.attribute.name }
    }
  }

  links = link_parser.parse(payload, base) catch _ { fail :bad_links }
  if links.any(link => link.has("ep")) { fail :ep_attribute }
  ep = Attribute { name: "ep", value: :quoted(name.bytes) }
  links.map(link => {
    added = labels.filter(label => not link.has(label.attribute.name)).map(label => label.attribute)
    Link { address: link.address, attributes: link.attributes + added + [ep] }
  })
}

pub fn Registration.refreshed(
  self,
  given: Terms,
  sender: Endpoint,
  now: MonotonicTime,
) -> Registration fails Refusal {
  // It's as if the device had registered again, with the same labels, and the last base and
  // lifetime that it gave.
  claim if succeeds {
    Registration(@name, @payload, @labels, result.terms, sender, now) returns again
      and result == again
      and result.terms.base == (if given.base is none { @terms.base } else { given.base })
      and result.terms.lifetime
        == (if given.lifetime is none { @terms.lifetime } else { given.lifetime })
  }

  terms = Terms { base: given.base else @terms.base, lifetime: given.lifetime else @terms.lifetime }
  Registration(@name, @payload, @labels, terms, sender, now)
}

pub fn Registration.is_live(self, now: MonotonicTime) -> Bool { now < @ends }

// This is none once the registration has ended.
pub spec fn Registration.as_of(self, time: MonotonicTime) -> Registration? {
  if time < @ends { self } else { none }
}
