// All the devices' registrations. One that has ended is ignored, and is only removed once its room
// is needed, so nothing depends on a timer.
import sorted { SortedMap }
import ./directory { Directory, max_answer_size }
import ./filter { Filter }
import ./registration { Name, Registration }
import ./replies { Refusal }

const max_registrations = 10_000

// `link_bytes` counts a comma after every link, though the last one has none.
pub type Registry { devices: SortedMap<Text, Registration>, link_bytes: Size }

pub fn Registry.new() -> Registry { Registry { devices: SortedMap.new(), link_bytes: 0 } }

pub fn Registry.find(self, name: Text, now: MonotonicTime) -> read Registration? {
  registration = try @devices.get(name)
  if registration.is_live(now) { registration } else { none }
}

// Replaces any registration that has the same name.
pub fn Registry.put(edit self, take registration: Registration, now: MonotonicTime) fails Refusal {
  if not @has_room_for(registration) {
    @remove_ended(now)
    if not @has_room_for(registration) { fail :no_room }
  }

  @remove(registration.name)
  @link_bytes += registration.directory.link_bytes
  _ = @devices.put(registration.name, registration)
}

pub fn Registry.remove(edit self, name: Text) {
  if @devices.remove(name) is some(removed) { @link_bytes -= removed.directory.link_bytes }
}

fn Registry.has_room_for(self, registration: Registration) -> Bool {
  replaced = @devices.get(registration.name)
  other_bytes = @link_bytes - (replaced?.directory.link_bytes else 0)
  (replaced is not none or @devices.size < max_registrations)
    and other_bytes + registration.directory.link_bytes <= max_answer_size + 1
}

fn Registry.remove_ended(edit self, now: MonotonicTime) {
  @devices.retain((_, registration) => registration.is_live(now))
  @link_bytes = 0
  for entry in @devices.iter() { @link_bytes += entry.value.directory.link_bytes }
}

// Returns the links that meet every filter: the file's, and then the devices' in order of name.
pub fn Registry.answer(self, file: Directory, filters: [Filter], now: MonotonicTime) -> List<u8> {
  var out = file.answer(filters)
  for entry in @devices.iter() {
    if not entry.value.is_live(now) { continue }
    found = entry.value.directory.answer(filters)
    if not out.is_empty() and not found.is_empty() { out.push(',') }
    out.extend(found)
  }

  out
}
