// All the devices' registrations. One that has ended is ignored, and is only removed once its room
// is needed, so nothing depends on a timer.
import sorted { Entry, SortedMap }
import ./directory { Directory, matching_links }
import ./filter { Filter }
import ./footprint
import ./link { Link }
import ./link_format { answer_bytes, is_valid_link, link_bytes }
import ./registration { Registration }
import ./replies { Refusal }
import ./splitting

const max_registrations = 10_000

pub type Registry { devices: SortedMap<Text, Registration>, footprint: Size }
  claim @devices.is_valid() and @devices.size <= 10_000
  claim every entry in @devices.entries() { entry.key == entry.value.name }
  claim @footprint == footprint_of(@devices.entries()) <= (4 << 20) + 1

spec fn footprint_of(entries: [Entry<Text, Registration>]) -> Int {
  entries.sum(entry => entry.value.directory.footprint)
}

// The registration that's in force under this name at this time.
pub spec fn Registry.in_force(self, name: Text, time: MonotonicTime) -> Registration? {
  (try @devices.value_of(name)).as_of(time)
}

// All those that are in force, in byte order of their names.
pub spec fn Registry.all_in_force(self, time: MonotonicTime) -> [Registration] {
  claim every registration in result { @in_force(registration.name, time) == registration }
  claim every name: Text {
    if @in_force(name, time) is some(registration) { result.has(registration) }
  }

  claim every i in 1..result.size { result[i - 1].name < result[i].name }

  proof @devices.is_ascending_when_valid()

  unended(@devices.entries(), time)
}

spec fn unended(entries: [Entry<Text, Registration>], time: MonotonicTime) -> [Registration] {
  entries.filter(entry => time < entry.value.ends).map(entry => entry.value)
}

// What has ended, or is being replaced, takes no room.
pub spec fn Registry.would_fit(self, added: Registration, now: MonotonicTime) -> Bool {
  replaced = @in_force(added.name, now)
  all = @all_in_force(now)
  all.size + (if replaced is none { 1 } else { 0 }) <= 10_000
    and all.sum(each => each.directory.footprint)
        - (replaced?.directory.footprint else 0)
        + added.directory.footprint
      <= (4 << 20) + 1
}

pub fn Registry.new() -> Registry {
  claim every time: MonotonicTime { result.all_in_force(time).is_empty() }

  Registry { devices: SortedMap.new(), footprint: 0 }
}

pub fn Registry.find(self, name: Text, now: MonotonicTime) -> read Registration? {
  claim result == @in_force(name, now)
  claim if result is some(found) { found.name == name }

  registration = try @devices.get(name)
  if registration.is_live(now) { registration } else { none }
}

// Replaces any registration that has the same name.
pub fn Registry.put(edit self, take registration: Registration, now: MonotonicTime) fails Refusal {
  claim if (old self).would_fit(old registration, now) { succeeds } else { fails :no_room }
  claim every name: Text, later: MonotonicTime {
    if later >= now {
      @in_force(name, later)
        == if fails or name != (old registration).name {
          (old self).in_force(name, later)
        } else {
          (old registration).as_of(later)
        }
    }
  }

  proof @devices.size_counts_entries()
  if not @has_room_for(registration) {
    @remove_ended(now)
    if not @has_room_for(registration) { fail :no_room }
  }

  @remove(registration.name)
  @footprint += registration.directory.footprint
  _ = @devices.put(registration.name, registration)
}

pub fn Registry.remove(edit self, name: Text) {
  claim every other: Text {
    @devices.value_of(other) == if other == name { none } else { (old @devices).value_of(other) }
  }

  if @devices.remove(name) is some(removed) { @footprint -= removed.directory.footprint }
}

fn Registry.has_room_for(self, registration: Registration) -> Bool {
  replaced = @devices.get(registration.name)
  others = @footprint - (replaced?.directory.footprint else 0)
  (replaced is not none or @devices.size < max_registrations)
    and footprint.fits(others + registration.directory.footprint)
}

fn Registry.remove_ended(edit self, now: MonotonicTime) {
  claim every name: Text { @devices.value_of(name) == (old self).in_force(name, now) }
  claim @devices.size == (old self).all_in_force(now).size by { @devices.size_counts_entries() }
  claim @footprint == (old self).all_in_force(now).sum(each => each.directory.footprint)

  @devices.retain((_, registration) => registration.is_live(now))
  @footprint = 0
  spec entries = @devices.entries()
  prove footprint_of(entries) <= (4 << 20) + 1
  for at, entry in @devices.iter() {
    invariant at <= entries.size and _rest.entries() == entries[at..]
    invariant @footprint == footprint_of(entries[..at]) <= footprint_of(entries)

    @footprint += entry.value.directory.footprint
  }
}

spec fn links_of(registrations: [Registration]) -> [Link] {
  claim every link in result { is_valid_link(link) }

  last = registrations.last() else return []
  links_of(registrations[..registrations.size - 1]) + last.directory.links()
}

// Returns the links that meet every filter: the file's, and then the devices' in order of name.
pub fn Registry.answer(self, file: Directory, filters: [Filter], now: MonotonicTime) -> List<u8> {
  spec entries = @devices.entries()
  spec wanted = matching_links(file.links() + links_of(@all_in_force(now)), filters)
  claim result == answer_bytes(wanted) and result.size <= (8 << 20) + 1

  // A caller that splits the answer at its commas gets just those links.
  claim if not wanted.is_empty() { splitting.split(result, ',') == wanted.map(link_bytes) } by {
    splitting.answer_splits(wanted)
  }

  var out = file.answer(filters)
  for at, entry in @devices.iter() {
    invariant at <= entries.size and _rest.entries() == entries[at..]
    invariant out
      == answer_bytes(matching_links(file.links() + links_of(unended(entries[..at], now)), filters))
    invariant out.size <= (4 << 20) + footprint_of(entries[..at])

    prove unended(entries[..at + 1], now)
      == unended(entries[..at], now) + if now < entry.value.ends { [entry.value] } else { [] }
    if not entry.value.is_live(now) { continue }
    spec before = file.links() + links_of(unended(entries[..at], now))
    spec added = entry.value.directory.links()
    prove file.links() + links_of(unended(entries[..at + 1], now)) == before + added
    prove matching_links(before + added, filters)
      == matching_links(before, filters) + matching_links(added, filters)
    proof link_format.answers_join(matching_links(before, filters), matching_links(added, filters))
    found = entry.value.directory.answer(filters)
    if not out.is_empty() and not found.is_empty() { out.push(',') }
    out.extend(found)
    prove out == answer_bytes(matching_links(before + added, filters))
  }

  out
}
