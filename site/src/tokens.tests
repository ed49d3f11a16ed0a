import ./code_helpers { brackets }

fn pieces(source: Str, language: Language) -> Text {
  scan(source, language).map(token => "{source[token.start..token.end]}").join(" | ")
}

test "code is cut into words, numbers and operators" {
  expect pieces("a[i]+=1.5f;", :c) == "a | [ | i | ] | += | 1.5f | ;"
  expect pieces("f(1'000, ')')", :cpp) == "f | ( | 1'000 | , | ')' | )"
  expect pieces("$ọjọ́\u{a0}= $a->b", :php) == "$ọjọ́ | = | $a | -> | b"
  expect pieces("0..10", :rust) == "0 | .. | 10"
}

test "a token knows its lines and its indent" {
  found =
    scan("a\n\t/* b\n*/ c\n\n  d", :c).map(token => (token.line, token.last_line, token.indent))
  expect found == [(1, 1, 0), (2, 3, 4), (3, 3, 4), (5, 5, 2)]
}

test "a slash begins a pattern only where a value belongs" {
  expect brackets("s.split(/[(]/)", :javascript) == "()"
  expect brackets("return /\\)/", :javascript) == ""
  expect brackets("a / (b) / [c]", :javascript) == "()[]"
  expect brackets("a /* half */ / (b) / [c]", :javascript) == "()[]"
  expect brackets("a = // why\n /[(]/", :javascript) == ""
  expect brackets("a /* c */! / (b) / [c]", :javascript) == "()[]"
  expect brackets("i++ / (b / 2)", :javascript) == "()"
  expect brackets(`<b>a</b>{c}<i>d</i>`, :javascript) == `{}`
  expect brackets("if (a) f(b) /(c)/ 2", :javascript) == "()()()"
  expect brackets("<a b=\{c}\n/>\{d}\n/ \{e}</a>", :javascript) == `{}{}{}`
}

test "an apostrophe that opens no string hides no brackets" {
  expect brackets(`<p>Don't {go}</p>`, :javascript) == `{}`
  expect brackets(`<p>{name}'s {go}</p>`, :javascript) == `{}{}`
  expect brackets(`<p>Don’t {name}’s {go}</p>`, :javascript) == `{}{}`
  expect brackets(`<b>Ada</b>’s {go}`, :javascript) == `{}`
  expect brackets("fn f<'a>(x: &'a str)", :rust) == "()"
  expect brackets("<p>it's :(</p><?php f(); ?> it's [", :php) == "()"
}

test "any text is cut up in order, between its characters" (source: Text, language: Language) {
  var at = 0
  for token in scan(source, language) {
    expect at <= token.start < token.end <= source.size
    expect source.is_boundary(token.start) and source.is_boundary(token.end)
    at = token.end
  }
}

test "a heredoc at the very start isn't taken for HTML" {
  expect brackets("<<<A\n(\nA; f[0]", :php) == "[]"
}

test "a pattern in a template's hole doesn't end the template, or keep it open" {
  expect brackets("g(`$\{u.replace(/\\//g, 1)}`)\n}\nh[`:(`]", :javascript) == "()}[]"
  expect brackets("f[`$\{xs.map(x => `1) $\{x.replace(/\"/g, 1)}`)}`]", :javascript) == "[]"
}

test "a pattern may begin a statement" {
  expect brackets("if (ok) /[(]/.test(s)", :javascript) == "()()"
  expect brackets("\{}\n/[(]/.test(s)", :javascript) == `{}()`
}

test "a phone's curly quotes make a string, whichever way they face" {
  expect brackets("f[c == ‘(’]", :c) == "[]"
  expect brackets("f[“Name (“ + a]", :java) == "[]"
}

test "a quote that's part of a string, a name or a number opens nothing" {
  expect brackets(`f["""say "hi"""", "("]`, :kotlin) == "[]"
  expect brackets("fun `isn't (empty`() \{}", :kotlin) == `(){}`
  expect brackets("f[0xFF'FF, '(']", :cpp) == "[]"
}

expect brackets("f[`ls (`]", :php) == "[]"

table Space | text: Str | width: Int {
  plain     | " "       | 1
  tab       | "\t"      | 4
  no_break  | "\u{a0}"  | 1
}

test "every space that's skipped before a line's first token is part of its indent" (
  lines: List<List<Space>>,
) {
  source = lines.map(spaces => spaces.map(space => "{space.text}").join("") + "a").join("\n")
  expect scan(source, :c).map(token => token.indent)
    == lines.map(spaces => spaces.sum(space => space.width))
}
