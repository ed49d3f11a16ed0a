const source = "int a = 1;\nint b = 2;\nif (c) \{\n  f(a);\n}"
const read_of_a = 35

fn selected(draft: Draft) -> Text? {
  span = try ladder(Program(source, :c), draft.anchor).get(draft.rung)?.span
  source[span.start..span.end]
}

test "taps on one word widen to everything, and then start over" {
  var draft = Draft { code: source }
  for expected in ["a", "(a)", "f(a)", "f(a);", "if (c) \{\n  f(a);\n}", source, "a"] {
    draft.tap_token(Program(source, :c), read_of_a)
    expect selected(draft) == expected
  }

  draft.tap_token(Program(source, :c), 0)
  expect selected(draft) == "int"
}

test "two line numbers select the lines between them, and one twice selects nothing" {
  var draft = Draft { code: source }
  draft.tap_line_number(2)
  draft.tap_line_number(1)
  expect selected(draft) == "int a = 1;\nint b = 2;"
  draft.tap_line_number(4)
  expect selected(draft) == "f(a);"
  draft.tap_line_number(4)
  expect selected(draft) is none
}

test "only a line that wouldn't otherwise be shown is pinned" {
  var draft = Draft { code: source, anchor: :token(read_of_a) }
  draft.remove_line(1)
  draft.add_line(Program(source, :c), 1)
  draft.add_line(Program(source, :c), 2)
  expect draft.added == [2] and draft.removed.is_empty()
}

test "new code drops the selection and the adjustments, but not the words" {
  wording = Wording { question: "Why?" }
  var draft = Draft { code: source, anchor: :token(0), rung: 1, added: [2], removed: [1], wording }
  (draft.added_functions, draft.removed_functions) = ([3], [4])
  draft.set_code(source)
  expect draft.anchor is not none
  draft.set_code("x")
  expect draft == Draft { code: "x", wording }
}

// What a paste does to one place in the code. A ~ makes a line unlike any other.
table Change | before: Str | after: Str {
  keep       | "a~;\n"     | "a~;\n"
  indent     | "a~;\n"     | "\ta~;\n"
  repeat     | "a~;\n"     | "a~;\na~;\n"
  rewrite    | "a~;\n"     | "b~;\n"
  delete     | "a~;\n"     | ""
  insert     | ""          | "b~;\n"
  keep_brace | "}\n"       | "}\n"
  drop_brace | "}\n"       | ""
  keep_blank | "\n"        | "\n"
  drop_blank | " \n"       | ""
}

test "a paste drops the chosen language just when it replaces over half of the nonblank lines" (
  changes: List<Change>,
) {
  var before = "", after = "first;\n"
  for index, change in changes {
    before += change.before.replace("~", "{index}")
    after += change.after.replace("~", "{index}")
  }

  kept = changes.count(change => change is :keep | :indent | :repeat | :keep_brace)
  replaced = changes.count(change => change is :rewrite | :delete | :drop_brace)
  var pasted = Draft { code: before, language: :php }
  var typed = copy pasted
  pasted.paste_code(after, Wording {})
  typed.replace_code(after, Wording {})
  expect pasted.language == if replaced > kept { none } else { Language.php }
  expect typed.language == Language.php
}

const scraps = `a b $c Ab 1 "$a" /**/ ( ) [ ] { } { } ; ; , . : = => -> < > * & ++ # ?> <?php if else for do while case default try catch class const int import`.words()
    .list()
    .map(word => "{word} ")
  + ["\n", "\n  "]

test "any jumble of code, tapped anywhere, gives a message with its selected lines" (
  picks: List<u32>,
  language: Language,
) {
  program = Program(picks.map(pick => scraps[pick % scraps.size]).join(""), language)
  for token in program.tokens {
    draft = Draft { anchor: :token(token.start), limit: 2 }
    for rung in ladder(program, draft.anchor) {
      lines = program.lines_of(rung.span)
      text = draft.compose(program, rung.span, support.gather(program, rung.span)).text()
      expect lines.has(token.line) and text.contains("{token.line}>")
    }
  }
}
