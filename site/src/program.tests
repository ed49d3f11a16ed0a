test "lines are numbered as in an editor, whatever ends them" {
  expect Program("\n a;\r\nb;\rc;\n\n", :c).lines == ["", " a;", "b;", "c;"]
}

table LineEnd | text: Str {
  unix        | "\n"
  windows     | "\r\n"
  old_mac     | "\r"
}

test "mixed line ends don't shift a line's number, or a token's" (ends: List<(LineEnd, Bool)>) {
  var pasted = "", expected = List<Text>()
  for (end, has_code) in ends {
    line: Text = if has_code { "{expected.size + 1}" } else { " " }
    pasted += line + end.text
    expected.push(line)
  }

  last = "{expected.size + 1}"
  program = Program(pasted + last, :c)
  expect program.lines == expected + [last]
  expect program.tokens.all(
    token => token.text == "{token.line}" and program.line_at(token.start) == token.line
  )
}

test "a run of lines and its span agree, even on blank lines" {
  program = Program("  a; \n\n  \nb;", :c)
  expect program.span_of(Lines { first: 1, last: 1 }) == Span { start: 2, end: 4 }
  for first in 1..=4 {
    for last in first..=4 {
      expect program.lines_of(program.span_of(Lines { first, last })) == Lines { first, last }
    }
  }
}

fn slip_in(source: Str) -> Text? { Program(source, :c).slip()?.message }

test "the slip that's reported is the cause, and not what follows from it" {
  expect slip_in("a;\nf(\"b);") == "The string on line 2 is never closed."
  expect slip_in("f(/* b);") == "The comment on line 1 is never closed."
  expect slip_in("f(\n  () \{\n    a;\n);") == `The { on line 2 seems to have no partner.`
  expect slip_in(`f(":("); // :)`) is none
}

test "any text can be read as a program, whose lines join to give its source" (
  source: Text,
  language: Language,
) {
  program = Program(source, language)
  expect program.lines.join("\n") == program.source
}

test "a slip is found in code that's indented by no-break spaces" {
  source = "if (a) \{\n  if (b) \{\n    c;\n  d;\n}".replace("  ", "\u{a0}\u{a0}")
  expect slip_in(source) == `The { on line 2 seems to have no partner.`
}
