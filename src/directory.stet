// All the links that the server knows, in the order of the file.
import ./filter { Filter, meets }
import ./link { Link }

// Each link is written once, when it's loaded, and not for every request.
type Entry { link: Link, written: List<u8> }

pub type Directory { entries: List<Entry> }
  claim every entry in @entries { entry.written == entry.link.written() }

pub spec fn Directory.links(self) -> [Link] { @entries.map(entry => entry.link) }

pub fn Directory.new(links: [Link]) -> Directory {
  claim result.links() == links

  Directory { entries: links.map(link => Entry { link, written: link.written() }) }
}

// The written form of each link that meets every filter, in order.
spec fn matching(entries: [Entry], filters: [Filter]) -> [List<u8>] {
  entries
    .filter(entry => every filter in filters { meets(entry.link, filter) })
    .map(entry => entry.written)
}

// Returns the links that meet every filter, with commas between them.
pub fn Directory.answer(self, filters: [Filter]) -> List<u8> {
  claim result == matching(@entries, filters).join(",")

  var out = List<u8>(), is_first = true
  for at, entry in @entries {
    invariant out == matching(@entries[..at], filters).join(",")
    invariant is_first == matching(@entries[..at], filters).is_empty()

    if not filters.all(filter => filter.accepts(entry.link)) { continue }
    if not is_first { out.push(',') }
    out.extend(entry.written)
    is_first = false
  }

  out
}
