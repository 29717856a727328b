fn change(start: Size, end: Size, replacement: Str) -> Change {
  Change { at: Occurrence { word: "", start, end, line: 1 }, replacement }
}

test "replacements may be longer or shorter, and at either end" {
  expect apply("color — oestrogen", [change(0, 5, "colour"), change(10, 19, "estrogen")])
    == "colour — estrogen"
}

expect apply("as it was\r\n", []) == "as it was\r\n"
