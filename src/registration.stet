// What one device has registered, and until when.
import addr { Endpoint }
import ./address { Base }
import ./directory { Directory }
import ./link { Attribute, Link }
import ./link_file
import ./replies { Refusal }

pub type Name = Text where is_name(it)

fn is_name(text: [u8]) -> Bool {
  1 <= text.size <= 63
    and (text[0].is_letter() or text[0].is_digit())
    and text.all(c => c.is_letter() or c.is_digit() or c is '-' | '.' | '_' | ':')
}

// This is in seconds.
pub type Lifetime = Int where 1 <= it <= 4_294_967_295

const default_lifetime = 90_000

// What a device may give beside its name. Each is none if it wasn't given.
pub data Terms { base: Base? = none, lifetime: Lifetime? = none }

// The payload is kept so that its relative addresses can follow a new base.
pub type Registration {
  pub readonly name: Name,
  pub readonly payload: Text,
  pub readonly terms: Terms,
  pub readonly ends: MonotonicTime,
  pub readonly directory: Directory,
}

pub fn Registration.new(
  name: Name,
  payload: Str,
  terms: Terms,
  sender: Endpoint,
  now: MonotonicTime,
) -> Registration fails Refusal {
  base = terms.base else (Base.of_sender(sender) catch _ { fail :bad_base })
  links = read_links(name, payload, base)
  directory = Directory(links) catch _ { fail :no_room }
  ends = now + Duration.from_seconds(terms.lifetime else default_lifetime)
  Registration { name, payload, terms, ends, directory }
}

fn read_links(name: Name, payload: Str, base: Base) -> List<Link> fails Refusal {
  links = link_file.parse(payload, base) catch _ { fail :bad_links }
  if links.any(link => link.attributes.any(attribute => attribute.name == "ep")) {
    fail :ep_attribute
  }

  ep = Attribute { name: "ep", value: :quoted(name.bytes) }
  links.map(link => Link { address: link.address, attributes: link.attributes + [ep] })
}

pub fn Registration.refreshed(
  self,
  given: Terms,
  sender: Endpoint,
  now: MonotonicTime,
) -> Registration fails Refusal {
  terms = Terms { base: given.base else @terms.base, lifetime: given.lifetime else @terms.lifetime }
  Registration(@name, @payload, terms, sender, now)
}

pub fn Registration.is_live(self, now: MonotonicTime) -> Bool { now < @ends }

// This is none once the registration has ended.
pub spec fn Registration.as_of(self, time: MonotonicTime) -> Registration? {
  if time < @ends { self } else { none }
}
