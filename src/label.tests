test is_name {
  "room"         => true
  "d"            => true
  "z0-9a-"       => true
  "a".repeat(32) => true
  "a".repeat(33) => false
  ""             => false
  "Room"         => false
  "rooM"         => false
  "2nd"          => false
  "-a"           => false
  "a_b"          => false
  "title*"       => false
  "a;b"          => false
  "aé"           => false
}

fn sent(name: [u8], value: [u8]) -> Text { Label(name, value).attribute.written().utf8_lossy() }

test sent {
  "floor", "2"                  => `;floor="2"`
  "room", "Küche 1"             => `;room="Küche 1"`
  "room", " "                   => `;room=" "`
  "room", "\u{85}"              => ";room=\"\u{85}\""
  "room", `a";ep="b",<c>\`      => `;room="a\";ep=\"b\",<c>\\"`
  "anchor", "coap://hub/hall"   => `;anchor="coap://hub/hall"`
  "anchor", "COAP://Hub/a/../b" => `;anchor="coap://hub/b"`
}

test "a value is UTF-8 text that isn't empty and has no control character" {
  values: List<List<u8>> = ["", "a\nb", "\t", [0], [0x1f], [0x7f], [0xff], ['a', 0xc3]]
  for value in values { expect Label("room", value) fails :bad_label_value }
}

test "a label can't stand in for a link's address or device, or send a bad address" {
  expect Label([0xff], "x") fails :bad_label_name
  expect Label(each("href", "ep"), "coap://h/") fails :reserved_label
  expect Label("anchor", each("hall", "/a", "//h/a", "coap:a", "coap://h/a b")) fails :bad_anchor
}
