// What an installer says about a whole device, such as its room. It's sent on each of its links.
import ./address
import ./link { Attribute }
import ./link_format { is_valid_attribute }
import ./protocol
import ./replies { Refusal }

pub type Label { pub readonly attribute: Attribute }
  claim is_valid_attribute(@attribute) and @attribute.name != "ep"

pub fn Label.new(name: [u8], value: [u8]) -> Label fails Refusal {
  claim succeeds == protocol.is_label(name, value)
  claim if succeeds { protocol.is_sent_as(name, value, result.attribute) }

  name_text = name.utf8() else fail :bad_label_name
  if not is_name(name) { fail :bad_label_name }
  if not is_value(value) { fail :bad_label_value }

  // Filters use `href` for a link's address, and `ep` for the device that it belongs to.
  if name is "href" | "ep" { fail :reserved_label }
  sent = if name == "anchor" { read_anchor(value) } else { copy value }
  Label { attribute: Attribute { name: name_text, value: :quoted(sent) } }
}

fn is_name(name: [u8]) -> Bool {
  1 <= name.size <= 32 and name[0] is 'a'..='z' and name.all(c => c is 'a'..='z' | '0'..='9' | '-')
}

fn is_value(value: [u8]) -> Bool {
  not value.is_empty() and value.utf8() is not none and value.all(c => c >= ' ' and c != 0x7f)
}

// An anchor is an address, and nobody may be sent one that they'd have to resolve.
fn read_anchor(value: [u8]) -> List<u8> fails Refusal {
  address.resolve(none, value).into_bytes() catch _ { fail :bad_anchor }
}
