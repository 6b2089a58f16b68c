test find_last_outside {
  `a <"b<c"`, '<', :quotes      => 2
  `a <"b<\"c"`, '<', :quotes    => 2
  `a <b"`, '<', :quotes         => none
  "a (b (c)", '(', :parentheses => 2
  `a (b \(c`, '(', :parentheses => 2
  `a (b\\(c`, '(', :parentheses => 6
}

fn stripped(text: Str) -> Text { strip(text).utf8_lossy() }

test stripped {
  `a"b(c"d)`     => "ad)"
  `a(b"(c))d"`   => `ad"`
  `a"b\"c"(d\))` => "a"
  `a\"b"c`       => `a\c`
  `a"b(c)d(e`    => `a"bd(e`
}
