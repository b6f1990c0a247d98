import ./helpers { at, from_port }

test is_name {
  "lamp"         => true
  "0Az-._:"      => true
  "a".repeat(63) => true
  "a".repeat(64) => false
  ""             => false
  ".."           => false
  "-a"           => false
  "a b"          => false
  "a/b"          => false
  `a"`           => false
  "aé"           => false
}

fn lamp(payload: Str, terms: Terms = Terms {}, labels: [Label] = []) -> Registration {
  Registration("lamp", payload, labels, terms, from_port(1), at(0s))
}

fn Registration.sent(self) -> Text { @directory.answer([]).utf8_lossy() }

test "each link is resolved, and ends with the device's name" {
  expect lamp("<on>;RT=light # hall\n<a:>;anchor=up", Terms { base: Base("coap://L/v1/") }).sent()
    == `<coap://l/v1/on>;rt=light;ep="lamp",<a:>;anchor="coap://l/v1/up";ep="lamp"`
  expect lamp("").sent() == ""
}

fn labeled_lamp(payload: Str) -> Registration {
  lamp(payload, labels: [Label("room", "hall"), Label("floor", `"2"`)])
}

fn labeled(payload: Str) -> Text { labeled_lamp(payload).sent() }

test labeled {
  ""                        => ""
  "<a:>;rt=x"               => `<a:>;rt=x;room="hall";floor="\"2\"";ep="lamp"`
  "<a:>;rooms=x;t=room"     => `<a:>;rooms=x;t=room;room="hall";floor="\"2\"";ep="lamp"`
  "<a:>;floor=1;room;floor" => `<a:>;floor=1;room;floor;ep="lamp"`
  "<a:>;FLOOR=1,<b:>"       => `<a:>;floor=1;room="hall";ep="lamp",<b:>;room="hall";floor="\"2\"";ep="lamp"`
}

test "a refresh keeps the labels, and adds them only once" {
  moved = labeled_lamp("<on>;floor").refreshed(Terms {}, from_port(2), at(1s))
  again = moved.refreshed(Terms { base: Base("coap://h") }, from_port(2), at(2s))
  expect again.sent() == `<coap://h/on>;floor;room="hall";ep="lamp"`
}

test "a payload may not be invalid, set its base or name a device" {
  for payload in ["<a>,<b c>", "<a>;href=b", "@base <coap://x/> <a>"] {
    expect lamp(payload) fails :bad_links
  }

  for payload in ["<a>;EP=fan", "<a>,<b>;ep", `<a>;ep="lamp"`] {
    expect lamp(payload) fails :ep_attribute
  }
}

test "a registration ends the moment its lifetime is up" {
  (lifetime, seconds) = each<(Lifetime?, Int)>((none, 90_000), (1, 1), (0xffff_ffff, 0xffff_ffff))
  registration = lamp("", Terms { lifetime })
  end = at(Duration.from_seconds(seconds))
  expect registration.is_live(end - 1us) and not registration.is_live(end)
}

test "a refresh follows its sender until a base is given, and keeps the last terms" {
  moved = lamp("<on>,<coap://127.0.0.1:1/fixed>").refreshed(Terms {}, from_port(2), at(1s))
  fixed = `<coap://127.0.0.1:1/fixed>;ep="lamp"`
  expect moved.sent() == "<coap://127.0.0.1:2/on>;ep=\"lamp\",{fixed}" and moved.ends == at(90_001s)

  given = moved.refreshed(Terms { base: Base("coap://h/v2/"), lifetime: 5 }, from_port(3), at(2s))
  expect given.sent() == "<coap://h/v2/on>;ep=\"lamp\",{fixed}" and given.ends == at(7s)

  kept = given.refreshed(Terms {}, from_port(4), at(3s))
  expect kept.sent() == given.sent() and kept.ends == at(8s)
}
