import test_tabs
import ./code_helpers { brackets, risky_marks }
import ./guess
import ./page_helpers { ask_about_line, copied_lines, open_as, picked_after, warnings }
import ./program { Program }
import ./tokens

// The string or comment that the code begins with.
fn first(code: Str, language: Language) -> Str? {
  found = try (comment(code, language) else string(code, language))
  code.first_bytes(found.size)
}

test "a comment ends where its language says" {
  expect first("// a (\nb", :java) == "// a ("
  expect first("// a \\\nb\nc", :c) == "// a \\\nb"
  expect first("// a \\\nb\nc", :java) == "// a \\"
  expect first("/*/ ( */ b", :c) == "/*/ ( */"
  expect first("/* /* */ ) */ b", :c) == "/* /* */"
  expect first("/* /* */ ) */ b", :kotlin) == "/* /* */ ) */"
  expect first("# ( ?> b", :php) == "# ( "
  expect first("<!-- :) --> b", :javascript) == "<!-- :) -->"
}

test "what's a comment in one language is code in another" {
  expect first("#include <stdio.h>", :c) is none
  expect first("#[Route]", :php) is none
  expect first("//example.com/a.png)", :css) is none
}

test "an escaped quote doesn't end a string" {
  expect first(`"a\")" + b`, :java) == `"a\")"`
  expect first(`"a\\") + "b"`, :java) == `"a\\"`
  expect first(`'\'')`, :c) == `'\''`
  expect first(`@"a"")\" + b`, :csharp) == `@"a"")\"`
}

test "a raw string has no escapes" {
  expect first(`R"x(a)")x" b`, :cpp) == `R"x(a)")x"`
  expect first(`r#"a")\"# b`, :rust) == `r#"a")\"#`
  expect first(`r'(\' b'`, :dart) == `r'(\'`
  expect first("`(\n\\` b`", :go) == "`(\n\\`"
}

test "a long string runs over lines" {
  long = "\"\"\"\n\")\n\"\"\""
  expect first("{long})", each(Language.java, :kotlin, :dart, :csharp)) == long
  expect first("'a\n)' b", :php) == "'a\n)'"
  expect first("<<<'END'\nENDS )\n  END;", :php) == "<<<'END'\nENDS )\n  END"
}

test "a string takes in the strings in its holes" {
  expect first("`a $\{f(`)`, \{b: '}'})} c` d", :javascript) == "`a $\{f(`)`, \{b: '}'})} c`"
  expect first(`"${f(")")}" b`, :kotlin) == `"${f(")")}"`
  expect first(`$"{{ {f(")")}" b`, :csharp) == `$"{{ {f(")")}"`
  expect first(`"{$row["("]}" b`, :php) == `"{$row["("]}"`
}

test "a string that's left open takes as little as it can" {
  expect string("\"a);\nb", :c) == Extent { size: 4, is_closed: false }
  expect string(`"a\`, :c) == Extent { size: 3, is_closed: false }
  expect first("`$\{a`);\nb", :javascript) == "`$\{a`"
}

test "holes that run over a line end nest four deep, and more are taken to be left open" {
  for (depth, is_closed) in [(4, true), (5, false)] {
    nest = `"${`.repeat(depth) + "\na" + `}"`.repeat(depth)
    expect (first(nest, :kotlin) == nest) == is_closed
  }
}

expect first("'a>(x: &'a str)", :rust) is none
expect first("'(')", :rust) == "'('"
expect first("“a :)”);", :java) == "“a :)”"

test "a phone's curly quotes make a string, whichever way they face" {
  expect brackets("f[c == ‘(’]", :c) == "[]"
  expect brackets("f[“Name (“ + a]", :java) == "[]"
}

test "a quote that's part of a string, a name or a number opens nothing" {
  expect brackets(`f["""say "hi"""", "("]`, :kotlin) == "[]"
  expect brackets("fun `isn't (empty`() \{}", :kotlin) == `(){}`
  expect brackets("f[0xFF'FF, '(']", :cpp) == "[]"
}

expect brackets("f[`ls (`]", :php) == "[]"

// Inside each form, the `escaped` marks need a backslash, and the `banned` ones can't be written.
table Form      | language: Language | opener: Str | closer: Str | escaped: Str | banned: Str {
  double        | :javascript        | `"`         | `"`         | `"\`         | ""
  single        | :javascript        | "'"         | "'"         | `'\`         | ""
  template      | :javascript        | "`"         | "`"         | "`\\"        | ""
  pattern       | :javascript        | "/a"        | "/g"        | `/[\`        | ""
  class         | :javascript        | "/[a"       | "]/"        | `]\`         | ""
  cpp_double    | :cpp               | `L"`        | `"`         | `"\`         | ""
  cpp_raw       | :cpp               | `R"x(`      | `)x"`       | ""           | ""
  verbatim      | :csharp            | `@"`        | `"`         | ""           | `"`
  dart_long     | :dart              | "'''"       | "'''"       | `'\`         | ""
  dart_raw      | :dart              | `r"`        | `"`         | ""           | `"`
  go_raw        | :go                | "`"         | "`"         | ""           | "`"
  text_block    | :java              | `"""`       | `"""`       | `"\`         | ""
  kotlin_raw    | :kotlin            | `"""`       | `"""`       | ""           | ""
  kotlin_name   | :kotlin            | "`a"        | "`"         | ""           | "`"
  php_single    | :php               | "'"         | "'"         | `'\`         | ""
  php_command   | :php               | "`"         | "`"         | ""           | "`\\"
  rust_raw      | :rust              | `r##"`      | `"##`       | ""           | ""
  curly_double  | :java              | "“"         | "”"         | `\`          | ""
  both_opening  | :java              | "“"         | "“"         | `\`          | ""
  both_closing  | :java              | "”"         | "”"         | `\`          | ""
  curly_single  | :c                 | "‘"         | "’"         | `\`          | ""
  single_mirror | :c                 | "’"         | "‘"         | `\`          | ""
}

fn spell(form: Form, picks: [u8]) -> Text {
  var content = ""
  for pick in picks {
    mark = "{Char(risky_marks[pick % risky_marks.size])}"
    if form.escaped.contains(mark) {
      content += "\\{mark}"
    } else if not form.banned.contains(mark) and not (content + mark).contains(form.closer) {
      content += mark
    }
  }

  "{form.opener}{content}{form.closer}"
}

// Where a value may stand, at the ~. All but the first three are JavaScript's alone.
const places = [
  "f[0xFF'FF, ~]",
  "f[a / 2, ~]",
  "a = ~",
  "if (f(a)) ~",
  "\{}\n~",
  "a && !!~",
  "if (f(a))!~",
  "a\n!~",
  "a > !~",
  "return!~",
  "for (a of ~)",
  "yield ~",
  "await ~",
]

// How a JavaScript value may be put in a template.
const holes = [
  "`$\{~}`",
  "`($\{f(~)}]`",
  "`$\{a / 2 ? ~ : 1}'`",
  "`$\{\{ a: ~ }}`",
  "`$\{x => ~}`",
  "`$\{a && !~}`",
]

type Holes = List<u8> where it.size <= 3

test "the brackets that are read are just those outside a string" (picks: List<u8>, nest: Holes) {
  set_time_limit(120s)
  for form in Form.all {
    is_script = form.language == :javascript
    var value = spell(form, picks)
    if is_script {
      for hole in nest { value = holes[hole % holes.size].replace("~", value) }
    }

    for place in if is_script { places[..] } else { places[..3] } {
      line = "{place}; g(a);\n"
      source = line.replace("~", value).repeat(2)
      expected =
        line.repeat(2).bytes.filter(byte => "()[]\{}".has(byte)).map(it => "{Char(it)}").join("")
      expect (source, brackets(source, form.language)) == (source, expected)
    }
  }
}

// Strings that may run over a line end, with a ~ for their text, and the statement that each is in.
table Wrapped | language: Language | before: Str                   | string: Str                                       | after: Str {
  attribute   | :javascript        | "f(<input title="             | "\"~\n~\""                                        | " />);"
  among_more  | :javascript        | `f(<Ui.Box on={() => { g("a"); }} {...all} wide data-a="b" title = ` | "'~\n\n~'" | "\n  hidden a-b=\{1}>Hi</Ui.Box>);"
  before_more | :javascript        | "f(<p>Name <b // a\n  title=" | "\"\n~\n\""                                       | " class=\"a\nb\">c</b></p>);"
  spread      | :javascript        | "f(<a title="                 | "\"~\n~\\\""                                      | ` {...all}/>);`
  kotlin      | :kotlin            | "f("                          | "\"~ $\{all.sumOf \{\n  g(\"~\") // ~\n}} ~\""    | `, "a") // it's "b`
  nested      | :kotlin            | "f("                          | "\"$\{g(\"~ $\{\na\n}\")} ~ $\{b\n}\""            | " + \"$\{c\n}\")"
  dart        | :dart              | "f("                          | "'~ $\{all.fold(0,\n  (a, b) => '~')} ~'"         | ` 'a'); // it's`
  csharp      | :csharp            | "f("                          | "$\"~ \{all\n  .Sum():N2} ~\""                    | `, '"');`
}

// Sound lines, with quotes and braces that could seem to close a string or a hole above them.
const later_lines = [
  "g(a);",
  `b = "c";`,
  `b = " c";`,
  `g("");`,
  `g(", ", 'c');`,
  `if (a) { b = "c"; } else { g(" "); }`,
  `b = "/";`,
  "// a",
]

type LaterLines = List<u8> where it.size <= 4

fn spell_later(picks: [u8]) -> Text {
  picks.map(pick => "\n{later_lines[pick % later_lines.size]}").join("")
}

test "a string that runs over line ends is one piece, whatever it holds" (
  picks: List<u8>,
  later: LaterLines,
) {
  set_time_limit(120s)
  for form in Wrapped.all {
    // A brace would open a hole in C#.
    choices = ["(", ")", "[", "]", "a", " ", "//", "/*", ">", "=", "let function fun val"]
      + if form == :csharp { [] } else { [`{`, "}"] }
    string = form.string.replace("~", picks.map(pick => "{choices[pick % choices.size]}").join(""))
    rest = form.after + spell_later(later)
    (source, plain) = (form.before + string + rest, "{form.before}\"\"{rest}")
    expect (source, Program(source, form.language).slip()) == (source, none)
    expect (source, kinds(source, form.language)) == (source, kinds(plain, form.language))
    if form.language == :javascript { expect guess.language_of(source) == guess.language_of(plain) }
  }
}

fn kinds(source: Str, language: Language) -> List<tokens.Kind> {
  tokens.scan(source, language).map(token => token.kind)
}

// Lines that lack a closing quote, and what's left of their statements or blocks.
table Forgotten | language: Language | line: Str               | rest: Str {
  plain         | :javascript        | `let a="Ada;`           | ""
  after_less    | :javascript        | `if (a<b) c="Ada`       | "\nd=\" e=\"; f=\">\";"
  two_lines     | :javascript        | `let a="Ada`            | "\nObi\" // \"\nlet b=\"c\""
  last          | :javascript        | `f(<a title="Ada />);`  | ""
  before_more   | :javascript        | `f(<a title="Ada`       | "\n  alt=\"Obi and Eze\" />);"
  before_child  | :javascript        | `f(<a title="Ada>`      | "\n  \{\" \"}<b id=\"\">Obi</b></a>);"
  after_hole    | :kotlin            | `if (a) { f("${a} Ada)` | "\n}"
  in_hole       | :kotlin            | `if (a) { f("Ada ${a)`  | "\n} else \{ g(\"Obi\") }"
  dart          | :dart              | `if (a) { f('Ada ${a);` | "\n} else if (b == ' ') \{}"
  csharp        | :csharp            | `if (a) { f($"Ada {a);` | "\n}"
}

test "a forgotten quote is pointed out, and the lines below are read as if it weren't there" (
  later: LaterLines,
) {
  for form in Forgotten.all {
    below = form.rest + spell_later(later)
    program = Program(form.line + below, form.language)
    expect (program.source, program.slip()?.message)
      == (program.source, some("The string on line 1 is never closed."))
    expect program.tokens.filter(token => token.line > 1).map(token => token.kind)
      == kinds(below, form.language)
  }
}

test "a string whose quote was forgotten is pointed out, and the lines below it are code"
    with test_tabs {
  tab = open_as("JavaScript", "let a=\"Ada;\nlet b=\"Obi\";\nconsole.log(b);")
  expect warnings(tab) == ["The string on line 1 is never closed. That may be your bug."]
  ask_about_line(tab, 3)
  expect copied_lines(tab) == [2, 3]
}

test "a Kotlin string's hole may have several lines" with test_tabs {
  tab = open_as(
    "Kotlin",
    """
      fun main() \{
        println("Total $\{marks.sumOf \{
          it * 2
        }} done :)")
      }
      """,
  )
  expect warnings(tab) == []
  expect picked_after(2, tab, 2, "println")
    == `println ( "Total ${marks.sumOf { it * 2 }} done :)" )`
}

test "a hole in a Dart or C# string may have several lines" with test_tabs {
  (language, code) = each(
    (
      "Dart",
      "void main() \{\n  print(\"Total $\{marks.fold(0,\n    (a, b) => a + b)} done :)\");\n}",
    ),
    (
      "C#",
      "class A \{ void F() \{\n  Console.WriteLine($\"Total \{marks\n    .Sum()} done :)\");\n} }",
    ),
  )
  expect warnings(open_as(language, code)) == []
}
