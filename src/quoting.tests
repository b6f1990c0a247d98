expect quote(`a,b;"c"\`) == `"a,b;\"c\"\\"`

test unquote {
  `"",</b>`       => Unquoted { value: "", size: 2 }
  `"a,b;c";x="y"` => Unquoted { value: "a,b;c", size: 7 }
  `"a\",b"`       => Unquoted { value: `a",b`, size: 7 }
  `"a\\",b"`      => Unquoted { value: `a\`, size: 5 }
  `"\a"`          => Unquoted { value: "a", size: 4 }
  `"a`            => none
  `"a\`           => none
  `"a\"`          => none
  `a"`            => none
}
