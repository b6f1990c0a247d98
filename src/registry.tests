import ./helpers { at, from_port }
import ./link_parser
import ./registration { Lifetime, Name, Terms }

const no_file = Directory([])

fn device(name: Name, payload: Str, lifetime: Lifetime = 60) -> Registration {
  Registration(name, payload, [], Terms { lifetime }, from_port(1), at(0s))
}

test "an answer has the file's links, and then the devices' in byte order of their names" {
  var registry = Registry()
  for (name, payload) in [("b", "<x:2>,<x:1>"), ("a9", "<y:>"), ("a10", "<y:>"), ("C", "<y:>")] {
    registry.put(device(name, payload), at(0s))
  }

  registry.put(device("a5", ""), at(0s))
  file = Directory(link_parser.parse("<z:>"))
  expect registry.answer(file, [], at(0s))
    == `<z:>,<y:>;ep="C",<y:>;ep="a10",<y:>;ep="a9",<x:2>;ep="b",<x:1>;ep="b"`
  expect registry.answer(file, [Filter { name: "ep", pattern: :prefix("a") }], at(0s))
    == `<y:>;ep="a10",<y:>;ep="a9"`
  expect registry.answer(file, [], at(60s)) == "<z:>"
}

test "there's room for 10,000, not counting one that has ended or is being replaced" {
  var registry = Registry()
  for i in 0..10_000 {
    registry.put(device("d{i}", "", if i == 5 { 1 } else { 60 }), at(0s))
  }

  expect registry.put(device("extra", ""), at(999ms)) fails :no_room
  expect registry.put(device("d7", "<a:>"), at(999ms)) succeeds
  expect registry.put(device("extra", ""), at(1s)) succeeds
  expect registry.put(device("d5", ""), at(1s)) fails :no_room
  registry.remove("d0")
  expect registry.put(device("d5", ""), at(1s)) succeeds
}

// Its one link has this size as it's sent.
fn device_of_size(name: Name, size: Int, lifetime: Lifetime = 60) -> Registration {
  device(name, "<a:>;t={"x".repeat(size - `<a:>;t=;ep=""`.size - name.size)}", lifetime)
}

test "there's room for 4 MiB of links, with their commas" {
  var registry = Registry()
  registry.put(device_of_size("a", (4 << 20) - 101), at(0s))
  expect registry.put(device_of_size("b", 101), at(0s)) fails :no_room
  expect registry.put(device_of_size("b", 100), at(0s)) succeeds
  expect registry.put(device_of_size("b", 100, lifetime: 1), at(0s)) succeeds
  expect registry.put(device_of_size("b", 101), at(0s)) fails :no_room
  expect registry.put(device("empty", ""), at(0s)) succeeds
  expect registry.answer(no_file, [], at(0s)).size == 4 << 20

  expect registry.put(device_of_size("c", 100), at(999ms)) fails :no_room
  expect registry.put(device_of_size("c", 100), at(1s)) succeeds
}
