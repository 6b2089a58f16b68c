fn known_of(templates: [Str]) -> Known {
  var known = Known.empty()
  for template in templates { known.add(template) }
  known
}

test "a wildcard stands for any one word" {
  known = known_of(["550 account <*> is held", "550 no such user here"])
  expect known.covers(each("550 account acme is held", "550 no such user here"))
  expect not known.covers(each("550 account a b is held", "550 account acme is gone", "550 no", ""))
  expect not known.covers("550 no such account here")
}

test "the file reads back the same, even with an empty reply or one like a comment" {
  known = known_of(["550 <*> is held", "", "#5.1.1 gone"])
  expect Known.parse(known.file_text()) == known
  expect known.covers("")
}

test "an empty file knows nothing, and any other needs the header" {
  expect Known.parse("") == Known.empty()
  expect Known.parse("time,message_id\n") fails NotAKnownFile {}
}
