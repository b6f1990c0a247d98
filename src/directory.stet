// All the links that the server knows, in the order of the file.
import ./filter { Filter }
import ./link { Link }

// Each link is written once, when it's loaded, and not for every request.
type Entry { link: Link, written: List<u8> }

pub type Directory { entries: List<Entry> }

pub fn Directory.new(links: [Link]) -> Directory {
  Directory { entries: links.map(link => Entry { link, written: link.written() }) }
}

// Returns the links that meet every filter, with commas between them.
pub fn Directory.answer(self, filters: [Filter]) -> List<u8> {
  var out = List<u8>()
  for entry in @entries {
    if not filters.all(filter => filter.accepts(entry.link)) { continue }
    if not out.is_empty() { out.push(',') }
    out.extend(entry.written)
  }

  out
}
