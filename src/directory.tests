expect Directory([]).answer([]).is_empty()

expect Directory([Link { address: "coap://b" }, Link { address: "coap://a" }]).answer([])
  == "<coap://b>,<coap://a>"
