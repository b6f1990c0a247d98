// Values that the tests share.
import addr { Endpoint }
import ./coap { Header, Message, Option }

pub fn at(time: Duration) -> MonotonicTime { MonotonicTime.distant_past() + time }

pub fn from_port(port: u16) -> Endpoint { Endpoint { address: :v4(0x7f00_0001), port } }

pub fn option(number: u16, value: [u8]) -> Option { Option { number, value } }

// A confirmable request, from a line such as "POST /rd?ep=lamp&lt=60".
pub fn request(line: Str, payload: [u8] = [], options: [Option] = []) -> Message {
  (method, target) = line.cut_text(" /")
  index = ["GET", "POST", "PUT", "DELETE"].find(method) else panic("the method is known")
  (path, query) = (target else panic("the line has a path")).cut('?')
  var uri = path.split('/').map(part => option(11, part))
  if query is some(parts) { uri.append(parts.split('&').map(part => option(15, part))) }

  Message {
    header: Header { kind: :confirmable, code: u8(index + 1), id: 7 },
    options: uri + options,
    payload,
  }
}
