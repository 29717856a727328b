fn quoted(text: Str) -> List<Text> { find(text).map(it => "{text[it.span.start..it.span.end]}") }

expect quoted("a \"b\" c “d” e 'f' g « h » i") == ["\"b\"", "“d”", "'f'", "« h »"]
expect quoted("said:\"...a?\", b \" c \" d") == ["\"...a?\"", "\" c \""]

test "a quotation holds the ones inside it" {
  expect quoted("a “b “c” d” e") == ["“b “c” d”"]
  expect quoted("a \"b 'c' d\" e") == ["\"b 'c' d\"", "'c'"]
}

test "an apostrophe or a unit doesn't open a quotation" {
  expect quoted("'Tis the '90s, and he's got 'em").is_empty()
  expect quoted("the neighbors' 5\" nail and the cats' 6\" bed").is_empty()
  expect quoted("In the '90s we said 'a' a lot") == ["'a'"]
}

test "an apostrophe or a unit doesn't close one early" {
  inner = each("'the neighbors' cat'", "‘I’m goin’ home’", "\"a 5\" nail\"", "'Tis the '90s.'")
  expect quoted("x {inner} y") == [inner]
}

test "a mark that might be an apostrophe closes a quotation if nothing better does" {
  expect quoted("'yes' or 'no' then\n\nthe boys' turn") == ["'yes'", "'no'"]
}

test "an apostrophe doesn't close one early, whatever comes between it and the end" {
  inner = each(
    "'the boys’ color “b 'c' d” e'",
    "'the boys’ color!'",
    "'my ol’ colors'",
    "'5 colors “a 'b' c” d'",
  )

  expect quoted(each("x {inner} y", "({inner})", "x—{inner}—y")).has(inner)
}

test "quotations with punctuation around their marks are kept apart" {
  expect quoted("\"a?\", b (\"...c?\") d (\"[e]\")") == ["\"a?\"", "\"...c?\"", "\"[e]\""]
}

test "a leftover closing mark extends the quotation before it, in the same paragraph" {
  word = each("ol", "dar")
  expect quoted("x 'my {word}' color' y\n\n{word}' z") == ["'my {word}' color'"]
}

expect quoted("note 1“a” b") == ["“a”"]

test "a speech may reopen in each paragraph" {
  expect quoted("x \"a\n\n\"b\" y") == ["\"a\n", "\"b\""]
  expect quoted("x \"a\n\"b\" y") == ["\"a\n\"b\""]
}

test "an apostrophe doesn't close a speech that reopens" {
  expect quoted("x: 'the boys' a.\n\n'b.' y") == ["'the boys' a.\n", "'b.'"]
  expect quoted("x: 'the boys' a.\n'b.' y") == ["'the boys' a.\n'b.'"]
  expect quoted("x\n\n'the boys'\na.\n\n'b.' y") == ["'the boys'\na.\n", "'b.'"]
  expect quoted("x 'a.' the boys' b.\n\n'c.' y") == ["'a.'", "'c.'"]
}

expect quoted("‘the boys’ a.\n\n\u{2003}‘b.’") == ["‘the boys’ a.\n", "‘b.’"]

test "a quotation that opens straight after a word isn't carried past a mark" {
  (lead, gap) = (each("x ", "x\n", "é\u{a0}", "5 \r\n\t"), each("\n\n", "\n"))
  expect quoted("{lead}'the boys' a.{gap}'b.' y") == ["'the boys'", "'b.'"]
}

test "a speech isn't carried past a mark that punctuation follows" {
  speech = each("'the boys'", "'the boys' a.\n'b'", "'a 'yes' b'", "'get 'em a'", "'a?'")
  expect quoted("{speech}. y\n\n'c.' y") == [speech, "'c.'"]
}

test "an inner quotation doesn't close one that reopens, wherever its line wraps" {
  paragraph = "'a{each(" ", "\n")}'{each("b", "yes")}'{each("", ",")} c.\n"
  expect quoted("{each("", "x ")}{paragraph}\n'd.' y") == [paragraph, "'d.'"]
}

test "an elision near a closed phrase opens nothing, whatever follows" {
  text = each("x '90s x 'yes' y", "x '90s x\n'yes' y", "x 'yes' x '90s y")
  expect quoted("{text}.{each("\n\n", "\n")}'b.' y") == ["'yes'", "'b.'"]
}

test "a quotation that starts like an elision is protected if it reopens" {
  (lead, start) = (each("", "x ", "x 'a.' "), "'5 of 'em a.\n")
  expect quoted("{lead}{start}\n'b.' y").has(start)
  expect quoted("{lead}{start}'b.' y").has("{start}'b.'")
}

test "a quotation may run across paragraphs without reopening" {
  expect quoted("x “a\n\nb\n\nc” y") == ["“a\n\nb\n\nc”"]
  expect quoted("x « a\n\n» b » y") == ["« a\n\n» b »"]
  expect quoted("x 'a\n\nthe boys' b.' y") == ["'a\n\nthe boys' b.'"]
}

test "a quotation that's never closed ends with its paragraph" {
  expect find("x \"a\n\nb")
    == [Passage { span: Span { start: 2, end: 5 }, reason: :unclosed_quotation }]
}

test "a closing mark with a space on each side counts, whatever the next paragraph starts with" {
  expect quoted("x ' the boys' a ' y\n\n' b ' y") == ["' the boys' a '", "' b '"]
}

test "the next paragraph never shortens a closed quotation, and never lengthens a phrase" {
  // There's one for each role, and the first two may open the quotation.
  marks: List<Text> = [" 'a", " ' a", " a' a", " a?'.", " '5", " as' a", " as', a", ""]
  lead = each("x", "x:")
  text = lead + each(marks.first_items(2)) + each(marks) + each(marks) + each(marks)
  alone = find(text)[0]
  followed = find("{text}\n\n'b'")[0]
  if alone.reason is :quotation {
    expect followed == alone or (lead == "x:" and followed.span.end >= alone.span.end)
  }
}

expect quoted("a \u{201f}b” c ‛d’ e 「f」 g") == ["\u{201f}b”", "‛d’", "「f」"]

expect quoted("a (“ b ”) c") == ["“ b ”"] and quoted("said:\" b\" c") == ["\" b\""]

expect quoted("a ›b‹ c") == ["›b‹"] and quoted("More ». a «b» c") == ["«b»"]

test "a quotation may start with punctuation and then a space" {
  quotation = each("'|'", "‘|’", "\"|\"", "“|”").replace("|", "{each(". . .", "?", ",")} b")
  expect quoted("a {quotation} c") == [quotation]
}
