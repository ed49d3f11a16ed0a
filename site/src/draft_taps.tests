import ./code_helpers { read_of_a, small_code }

fn selected(draft: Draft) -> Text? {
  span = try ladder(Program(small_code, :c), draft.anchor).get(draft.rung)?.span
  small_code[span.start..span.end]
}

test "taps on one word widen to everything, and then start over" {
  var draft = Draft { code: small_code }
  for expected in ["a", "(a)", "f(a)", "f(a);", "if (c) \{\n  f(a);\n}", small_code, "a"] {
    draft.tap_token(Program(small_code, :c), read_of_a)
    expect selected(draft) == expected
  }

  draft.tap_token(Program(small_code, :c), 0)
  expect selected(draft) == "int"
}

test "two line numbers select the lines between them, and one twice selects nothing" {
  var draft = Draft { code: small_code }
  draft.tap_line_number(2)
  draft.tap_line_number(1)
  expect selected(draft) == "int a = 1;\nint b = 2;"
  draft.tap_line_number(4)
  expect selected(draft) == "f(a);"
  draft.tap_line_number(4)
  expect selected(draft) is none
}
