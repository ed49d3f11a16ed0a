fn pieces(source: Str, language: Language) -> Text {
  scan(source, language).map(token => "{source[token.start..token.end]}").join(" | ")
}

test "code is cut into words, numbers and operators" {
  expect pieces("a[i]+=1.5f;", :c) == "a | [ | i | ] | += | 1.5f | ;"
  expect pieces("f(1'000, ')')", :cpp) == "f | ( | 1'000 | , | ')' | )"
  expect pieces("$ọjọ́\u{a0}= $a->b", :php) == "$ọjọ́ | = | $a | -> | b"
  expect pieces("0..10", :rust) == "0 | .. | 10"
}

test "a token knows its lines and its indent" {
  found =
    scan("a\n\t/* b\n*/ c\n\n  d", :c).map(token => (token.line, token.last_line, token.indent))
  expect found == [(1, 1, 0), (2, 3, 4), (3, 3, 4), (5, 5, 2)]
}

test "any text is cut up in order, between its characters" (source: Text, language: Language) {
  var at = 0
  for token in scan(source, language) {
    expect at <= token.start < token.end <= source.size
    expect source.is_boundary(token.start) and source.is_boundary(token.end)
    at = token.end
  }
}

table Space | text: Str | width: Int {
  plain     | " "       | 1
  tab       | "\t"      | 4
  no_break  | "\u{a0}"  | 1
}

test "every space that's skipped before a line's first token is part of its indent" (
  lines: List<List<Space>>,
) {
  source = lines.map(spaces => spaces.map(space => "{space.text}").join("") + "a").join("\n")
  expect scan(source, :c).map(token => token.indent)
    == lines.map(spaces => spaces.sum(space => space.width))
}
