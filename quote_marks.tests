fn roles(text: Str) -> Text { find(text).map(mark => mark.role.name).join(" ") }

test "each style of quotation opens and then closes" {
  quoted = each("\"a\"", "“a”", "„a“", "”a”", "'a'", "‘a’", "‚a‘", "«a»", "« a »", "»a!«", "‹a›")
  expect roles(each("{quoted}", "x {quoted}, y", "({quoted})", "x—{quoted}—y")) == "opens closes"
}

expect roles("don't, don’t, ’tis") == ""
expect roles("'Tis the '90s") == "may_open may_open"
expect roles("the neighbors' 5\" nail") == "may_close may_close"
expect roles("a \" b \" c") == "toggles toggles"
expect roles("a—\"...b?\"—c (\"...d?\")") == "either either opens closes"
expect roles("More » «a»") == "closes opens closes"

test "a mark knows where its paragraph ends, and whether it starts a line" {
  marks = find("a \"b\"\n \"c\r\n\r\nd\"")
  expect marks.map(mark => mark.paragraph_end) == [11, 11, 11, 15]
  expect marks.map(mark => mark.starts_line) == [false, false, true, false]
}

test "a mark knows whether it follows a word of its paragraph, and whether a space follows it" {
  marks = find("\"a\", \"b\"\nc\r\n \"d\"\u{a0}e\r\n \r\n\"f")
  expect marks.map(mark => mark.follows_word) == [false, true, false, true, true, true, false]
  expect marks.map(mark => mark.precedes_space) == [false, false, false, true, false, true, false]
}
