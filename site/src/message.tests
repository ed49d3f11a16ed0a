import test_tabs
import ./fitting { Wishes }
import ./language { Language }
import ./page_helpers { ask_about, ask_about_line, copied_text, open_with, tap }
import ./program { Lines }

const source = "a;\nb \{\n\n\n        c;\n        d;\ne;\nf;\ng;\n\t\t\th(x);  \ni;"

fn written(program: Program, span: Span, wording: Wording = Wording {}) -> Text {
  wishes = Wishes { selected: program.lines_of(span), added: [], supporting: [2, 5, 6], limit: 9 }
  compose(
    program,
    span,
    fitting.fit_ordinary(program.lines.size, wishes, program.bracket_lines),
    wording,
  ).text()
}

test "a message has its labels, the original numbers, and a marker for every gap" {
  program = Program(source, :c)
  wording = Wording { question: " Why? ", expected: "1", happened: "2" }
  expect written(program, program.span_of(Lines { first: 10, last: 10 }), wording: wording) == """
    Why?
    Expected: 1
    Happened: 2
    See line 10 (C):
    ```
      : ... 1 line
     2| b \{
      : ... 2 lines
     5|   c;
     6|   d;
      : ... 3 lines
    10>     h(x);
      : ... 1 line
    ```
    """
}

test "blank labels are left out, and a part of a line is quoted" {
  text =
    written(Program("f(x);", :c), Span { start: 2, end: 3 }, wording: Wording { expected: " " })
  expect text == "See `x` on line 1 (C):\n```\n1> f(x);\n```"
}

test "an indent of no-break spaces is sent as it is" {
  program = Program("a\n\u{a0}b", :c)
  expect written(program, Span { start: 0, end: 5 }).contains("1> a\n2> \u{a0}b\n")
}

test "code that has a fence of its own goes without ours" {
  expect written(Program("// ```", :c), Span { start: 0, end: 6 }) == "See line 1 (C):\n1> // ```"
}

test "a reader can count through the sent text to every line of the program" (fates: List<Fate>) {
  if fates.is_empty() { return }
  program = Program(
    List.filled_by(fates.size, index => "{" ".repeat(index % 3)}v{index + 1};").join("\n"),
    :c,
  )
  sent = compose(program, Span { start: 0, end: 1 }, fates, Wording {}).text()
  rows = sent.lines()
  var next = 1
  for row in rows[2..rows.size - 1] {
    words = row.words().list()
    if words is [":", "...", count, _] {
      for _ in 0..count.parse_int() {
        expect not fates[next - 1].is_shown
        next += 1
      }
    } else {
      expect fates[next - 1].is_shown
      expect words == ["{next}{if fates[next - 1] == :selected { ">" } else { "|" }}", "v{next};"]
      next += 1
    }
  }

  expect next == fates.size + 1
}

// The strings that can run over lines.
table Long    | language: Language | opener: Str | closer: Str {
  template    | :javascript        | "`"         | "`"
  hole        | :javascript        | "`$\{"      | "}`"
  continued   | :c                 | "\"\\"      | `"`
  cpp_raw     | :cpp               | `R"(`       | `)"`
  verbatim    | :csharp            | `@"`        | `"`
  dart_long   | :dart              | "'''"       | "'''"
  go_raw      | :go                | "`"         | "`"
  text_block  | :java              | `"""`       | `"""`
  kotlin_raw  | :kotlin            | `"""`       | `"""`
  php_double  | :php               | `"`         | `"`
  php_heredoc | :php               | "<<<END"    | "END"
  rust_plain  | :rust              | `"`         | `"`
}

type Space = plain | tab
type Spaces = List<Space> where it.size <= 9

fn spell(spaces: [Space]) -> Text {
  spaces.map(it => if it == :tab { "\t" } else { " " }).join("")
}

test "a string's lines keep their leading space, and the code is narrowed as if they weren't there" (
  long: Long,
  middle: List<(Spaces, u8)>,
  last: Spaces,
) {
  line_end = if long == :continued { "\\" } else { "" }
  inside = middle.map(((spaces, stars)) => spell(spaces) + "*".repeat(stars % 2) + line_end)
    + [spell(last) + long.closer + ";"]
  code = ["f \{", "      a = {long.opener}"] + inside + ["      /* b", "         c */", "}"]
  narrowed = ["f \{", "  a = {long.opener}"] + inside + ["  /* b", "    c */", "}"]

  program = Program(code.join("\n"), long.language)
  sent = compose(program, Span { start: 0, end: 1 }, List.filled(code.size, Fate.added), Wording {})
  rows =
    sent.text().lines().filter_map(row => row.cut('|').1.map(text => "{text.trim_prefix(" ")}"))
  expect rows == narrowed
}

test "the spacing inside a string is sent as it is" with test_tabs {
  tab = open_with("""
    function draw() \{
        const art = `
         *
        ***
       *****`;
        console.log(art);
    }
    """)
  ask_about_line(tab, 6)
  tab.click("Copy message")
  expect tab.copied() == """
    See line 6 (JavaScript):
    ```
    1| function draw() \{
    2|   const art = `
    3|      *
    4|     ***
    5|    *****`;
    6>   console.log(art);
     : ... 1 line
    ```
    """
}

test "the heading quotes a selection of up to 48 characters, unless it has a backtick"
    with test_tabs {
  longest = "\"{"a".repeat(46)}\""
  (string, heading) = each(
    (longest, "See `{longest}` on line 1 (JavaScript):"),
    ("\"{"a".repeat(47)}\"", "See line 1 (JavaScript):"),
    ("`a`", "See line 1 (JavaScript):"),
  )
  tab = open_with("show({string});")
  tap(tab, 1, string)
  tab.click("Ask about this")
  expect copied_text(tab) == "{heading}\n```\n1> show({string});\n```"
}

test "a gap of over a thousand lines is counted with a comma, and the margins still line up"
    with test_tabs {
  set_time_limit(120s)
  tab = ask_about(1202, "let a = 1;\n{"\n".repeat(1200)}console.log(a);")
  expect copied_text(tab) == """
    See line 1202 (JavaScript):
    ```
       1| let a = 1;
        : ... 1,200 lines
    1202> console.log(a);
    ```
    """
}
