import ./link_parser

test parse {
  "rt=light" => Filter { name: "rt", pattern: :exact("light") }
  "RT=Li*"   => Filter { name: "rt", pattern: :prefix("Li") }
  "rt="      => Filter { name: "rt", pattern: :exact("") }
  "rt=a*b=c" => Filter { name: "rt", pattern: :exact("a*b=c") }
  "rt=**"    => Filter { name: "rt", pattern: :prefix("*") }
  "obs"      => Filter { name: "obs", pattern: :prefix("") }
  "=light"   => none
}

const lamp = """
  @base <coap://lamp>
  </on>;rt="light dimmer";ct="0 60";obs;title="Hall, \\"north\\"; up";room=a;room=b;anchor="/"
  """

fn lamp_meets(query: Str) -> Bool {
  filter = parse(query) else panic("the tests' filters are valid")
  filter.accepts(link_parser.parse(lamp)[0])
}

test lamp_meets {
  "rt=light"                => true
  "rt=dimmer"               => true
  "rt=dim*"                 => true
  "rt=light dimmer"         => true
  "rt=ligh"                 => false
  "rt=lights*"              => false
  "rt=imm*"                 => false
  "rt=Light"                => false
  "rt="                     => false
  "r=light"                 => false
  "if=light"                => false
  "if=*"                    => false
  "ct=60"                   => true
  "ct=6"                    => false
  "obs"                     => true
  "obs=*"                   => true
  "obs="                    => true
  "obs=1"                   => false
  `title=Hall, "north"; up` => true
  "title=Hall*"             => true
  "title=Hall"              => false
  "title=up"                => false
  "room=a"                  => true
  "room=b"                  => true
  "href=coap://lamp/on"     => true
  "href=coap://lamp/*"      => true
  "href=/on"                => false
  "anchor=coap://lamp/"     => true
}
