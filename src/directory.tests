expect Directory([]).answer([]).is_empty()

expect Directory([Link { address: "coap://b" }, Link { address: "coap://a" }]).answer([])
  == "<coap://b>,<coap://a>"

test "the links may come to 4 MiB, with their commas" {
  first = Link { address: "a:" }
  expect Directory([first, Link { address: "b".repeat((4 << 20) - 7) }]).answer([]).size == 4 << 20
  expect Directory([first, Link { address: "b".repeat((4 << 20) - 6) }]) fails TooLarge {}
}
