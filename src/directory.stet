// The links of the file or of one device, in the order that they were written.
import ./filter { Filter, meets }
import ./footprint { TooLarge }
import ./link { Link }
import ./link_format { is_valid_link, link_bytes }
import ./splitting

// Each link is written once, when it's loaded, and not for every request.
type Entry { link: Link, written: List<u8> }

pub type Directory { entries: List<Entry>, pub readonly footprint: Size }
  claim every entry in @entries {
    entry.written == link_bytes(entry.link) and is_valid_link(entry.link)
  }
  claim footprint_of(@entries) == @footprint <= (4 << 20) + 1

spec fn footprint_of(entries: [Entry]) -> Int { entries.sum(entry => entry.written.size + 1) }

pub spec fn Directory.links(self) -> [Link] {
  claim every link in result { is_valid_link(link) }
  claim link_format.footprint_of(result) == @footprint

  @entries.map(entry => entry.link)
}

pub fn Directory.new(take links: List<Link>) -> Directory fails TooLarge {
  proved require every link in links { is_valid_link(link) }
  claim never panics
  claim succeeds == (link_format.footprint_of(old links) <= (4 << 20) + 1)
  claim if succeeds { result.links() == old links }

  var entries = List<Entry>(), total = 0
  for at, link in take links {
    invariant total == link_format.footprint_of((old links)[..at])

    written = link.written()
    total += footprint.with_comma(written.size)
    if not footprint.fits(total) { fail TooLarge {} }
    entries.push(Entry { link, written })
  }

  Directory { entries, footprint: total }
}

// The written form of each link that meets every filter, in order.
spec fn matching(entries: [Entry], filters: [Filter]) -> [List<u8>] {
  entries
    .filter(entry => every filter in filters { meets(entry.link, filter) })
    .map(entry => entry.written)
}

pub spec fn matching_links(links: [Link], filters: [Filter]) -> [Link] {
  links.filter(link => every filter in filters { meets(link, filter) })
}

proof fn same_matches(entries: [Entry], filters: [Filter]) {
  require every entry in entries { entry.written == link_bytes(entry.link) }
  claim matching(entries, filters)
    == matching_links(entries.map(entry => entry.link), filters).map(link_bytes)

  if not entries.is_empty() { same_matches(entries[..entries.size - 1], filters) }
}

// Returns the links that meet every filter, with commas between them.
pub fn Directory.answer(self, filters: [Filter]) -> List<u8> {
  claim result == matching(@entries, filters).join(",")
  claim result == link_format.answer_bytes(matching_links(@links(), filters))
  claim result.size <= 4 << 20 and (result.is_empty() or result.size < @footprint)

  // A caller that splits the answer at its commas gets just the loaded links that match.
  claim if matching_links(@links(), filters).is_empty() {
    result.is_empty()
  } else {
    splitting.split(result, ',') == matching_links(@links(), filters).map(link_bytes)
  }

  spec found = matching_links(@links(), filters)
  proof same_matches(@entries, filters)
  prove if not found.is_empty() {
    splitting.split(found.map(link_bytes).join(","), ',') == found.map(link_bytes)
  } by {
    splitting.answer_splits(found)
  }

  var out = List<u8>(), is_first = true
  for at, entry in @entries {
    invariant out == matching(@entries[..at], filters).join(",")
    invariant is_first == matching(@entries[..at], filters).is_empty()
    invariant is_first or out.size < footprint_of(@entries[..at])

    if not filters.all(filter => filter.accepts(entry.link)) { continue }
    if not is_first { out.push(',') }
    out.extend(entry.written)
    is_first = false
  }

  out
}
