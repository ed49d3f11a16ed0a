// Whatever a string or a pattern holds, and wherever it stands, it's read as one piece.
import ./code_helpers { brackets }
import ./guess
import ./language { Language }
import ./program { Program }
import ./tokens

// Inside each form, the `escaped` marks need a backslash, and the `banned` ones can't be written.
table Form      | language: Language | opener: Str | closer: Str | escaped: Str | banned: Str {
  double        | :javascript        | `"`         | `"`         | `"\`         | ""
  single        | :javascript        | "'"         | "'"         | `'\`         | ""
  template      | :javascript        | "`"         | "`"         | "`\\"        | ""
  pattern       | :javascript        | "/a"        | "/g"        | `/[\`        | ""
  class         | :javascript        | "/[a"       | "]/"        | `]\`         | ""
  cpp_double    | :cpp               | `L"`        | `"`         | `"\`         | ""
  cpp_raw       | :cpp               | `R"x(`      | `)x"`       | ""           | ""
  verbatim      | :csharp            | `@"`        | `"`         | ""           | `"`
  dart_long     | :dart              | "'''"       | "'''"       | `'\`         | ""
  dart_raw      | :dart              | `r"`        | `"`         | ""           | `"`
  go_raw        | :go                | "`"         | "`"         | ""           | "`"
  text_block    | :java              | `"""`       | `"""`       | `"\`         | ""
  kotlin_raw    | :kotlin            | `"""`       | `"""`       | ""           | ""
  kotlin_name   | :kotlin            | "`a"        | "`"         | ""           | "`"
  php_single    | :php               | "'"         | "'"         | `'\`         | ""
  php_command   | :php               | "`"         | "`"         | ""           | "`\\"
  rust_raw      | :rust              | `r##"`      | `"##`       | ""           | ""
  curly_double  | :java              | "“"         | "”"         | `\`          | ""
  both_opening  | :java              | "“"         | "“"         | `\`          | ""
  both_closing  | :java              | "”"         | "”"         | `\`          | ""
  curly_single  | :c                 | "‘"         | "’"         | `\`          | ""
  single_mirror | :c                 | "’"         | "‘"         | `\`          | ""
}

const marks = "()[]\{}\"'`/*\\#"

fn spell(form: Form, picks: [u8]) -> Text {
  var content = ""
  for pick in picks {
    mark = "{Char(marks[pick % marks.size])}"
    if form.escaped.contains(mark) {
      content += "\\{mark}"
    } else if not form.banned.contains(mark) and not (content + mark).contains(form.closer) {
      content += mark
    }
  }

  "{form.opener}{content}{form.closer}"
}

// Where a value may stand, at the ~. All but the first three are JavaScript's alone.
const places = [
  "f[0xFF'FF, ~]",
  "f[a / 2, ~]",
  "a = ~",
  "if (f(a)) ~",
  "\{}\n~",
  "a && !!~",
  "if (f(a))!~",
  "a\n!~",
  "a > !~",
  "return!~",
  "for (a of ~)",
  "yield ~",
  "await ~",
]

// How a JavaScript value may be put in a template.
const holes = [
  "`$\{~}`",
  "`($\{f(~)}]`",
  "`$\{a / 2 ? ~ : 1}'`",
  "`$\{\{ a: ~ }}`",
  "`$\{x => ~}`",
  "`$\{a && !~}`",
]

type Holes = List<u8> where it.size <= 3

test "the brackets that are read are just those outside a string" (picks: List<u8>, nest: Holes) {
  set_time_limit(120s)
  for form in Form.all {
    is_script = form.language == :javascript
    var value = spell(form, picks)
    if is_script {
      for hole in nest { value = holes[hole % holes.size].replace("~", value) }
    }

    for place in if is_script { places[..] } else { places[..3] } {
      line = "{place}; g(a);\n"
      source = line.replace("~", value).repeat(2)
      expected =
        line.repeat(2).bytes.filter(byte => "()[]\{}".has(byte)).map(it => "{Char(it)}").join("")
      expect (source, brackets(source, form.language)) == (source, expected)
    }
  }
}

// Strings that may run over a line end, with a ~ for their text, and the statement that each is in.
table Wrapped | language: Language | before: Str                   | string: Str                                       | after: Str {
  attribute   | :javascript        | "f(<input title="             | "\"~\n~\""                                        | " />);"
  among_more  | :javascript        | `f(<Ui.Box on={() => { g("a"); }} {...all} wide data-a="b" title = ` | "'~\n\n~'" | "\n  hidden a-b=\{1}>Hi</Ui.Box>);"
  before_more | :javascript        | "f(<p>Name <b // a\n  title=" | "\"\n~\n\""                                       | " class=\"a\nb\">c</b></p>);"
  spread      | :javascript        | "f(<a title="                 | "\"~\n~\\\""                                      | ` {...all}/>);`
  kotlin      | :kotlin            | "f("                          | "\"~ $\{all.sumOf \{\n  g(\"~\") // ~\n}} ~\""    | `, "a") // it's "b`
  nested      | :kotlin            | "f("                          | "\"$\{g(\"~ $\{\na\n}\")} ~ $\{b\n}\""            | " + \"$\{c\n}\")"
  dart        | :dart              | "f("                          | "'~ $\{all.fold(0,\n  (a, b) => '~')} ~'"         | ` 'a'); // it's`
  csharp      | :csharp            | "f("                          | "$\"~ \{all\n  .Sum():N2} ~\""                    | `, '"');`
}

// Sound lines, with quotes and braces that could seem to close a string or a hole above them.
const later_lines = [
  "g(a);",
  `b = "c";`,
  `b = " c";`,
  `g("");`,
  `g(", ", 'c');`,
  `if (a) { b = "c"; } else { g(" "); }`,
  `b = "/";`,
  "// a",
]

type LaterLines = List<u8> where it.size <= 4

fn spell_later(picks: [u8]) -> Text {
  picks.map(pick => "\n{later_lines[pick % later_lines.size]}").join("")
}

test "a string that runs over line ends is one piece, whatever it holds" (
  picks: List<u8>,
  later: LaterLines,
) {
  set_time_limit(120s)
  for form in Wrapped.all {
    // A brace would open a hole in C#.
    choices = ["(", ")", "[", "]", "a", " ", "//", "/*", ">", "=", "let function fun val"]
      + if form == :csharp { [] } else { [`{`, "}"] }
    string = form.string.replace("~", picks.map(pick => "{choices[pick % choices.size]}").join(""))
    rest = form.after + spell_later(later)
    (source, plain) = (form.before + string + rest, "{form.before}\"\"{rest}")
    expect (source, Program(source, form.language).slip()) == (source, none)
    expect (source, kinds(source, form.language)) == (source, kinds(plain, form.language))
    if form.language == :javascript { expect guess.language_of(source) == guess.language_of(plain) }
  }
}

fn kinds(source: Str, language: Language) -> List<tokens.Kind> {
  tokens.scan(source, language).map(token => token.kind)
}

// Lines that lack a closing quote, and what's left of their statements or blocks.
table Forgotten | language: Language | line: Str               | rest: Str {
  plain         | :javascript        | `let a="Ada;`           | ""
  after_less    | :javascript        | `if (a<b) c="Ada`       | "\nd=\" e=\"; f=\">\";"
  two_lines     | :javascript        | `let a="Ada`            | "\nObi\" // \"\nlet b=\"c\""
  last          | :javascript        | `f(<a title="Ada />);`  | ""
  before_more   | :javascript        | `f(<a title="Ada`       | "\n  alt=\"Obi and Eze\" />);"
  before_child  | :javascript        | `f(<a title="Ada>`      | "\n  \{\" \"}<b id=\"\">Obi</b></a>);"
  after_hole    | :kotlin            | `if (a) { f("${a} Ada)` | "\n}"
  in_hole       | :kotlin            | `if (a) { f("Ada ${a)`  | "\n} else \{ g(\"Obi\") }"
  dart          | :dart              | `if (a) { f('Ada ${a);` | "\n} else if (b == ' ') \{}"
  csharp        | :csharp            | `if (a) { f($"Ada {a);` | "\n}"
}

test "a forgotten quote is pointed out, and the lines below are read as if it weren't there" (
  later: LaterLines,
) {
  for form in Forgotten.all {
    below = form.rest + spell_later(later)
    program = Program(form.line + below, form.language)
    expect (program.source, program.slip()?.message)
      == (program.source, some("The string on line 1 is never closed."))
    expect program.tokens.filter(token => token.line > 1).map(token => token.kind)
      == kinds(below, form.language)
  }
}

// JavaScript lets a variable have any of the first names, and a field or a method have any at all.
const variable_names =
  "a from of as async await yield let static get type".words().list().map(it => "{it}")

const field_names = variable_names
  + "new in case do else return throw typeof delete import extends if for while".words()
    .list()
    .map(it => "{it}")

// What may follow a value and leave a value, with a ~ for a name.
const suffixes = [".~", "?.~", ".#~", ".~(b)", "!", "[0]", "(b)", " /* c */"]

// Where a division may stand, at the ~. Each has a later slash, which could end a pattern.
const sums = ["c = (~) * 100; // 1) d", "f[~, b / 2]", "g(`$\{(~)}/$\{`)`}`)"]

type Suffixes = List<(u8, u8)> where it.size <= 3

test "whatever is divided, the code is cut just as if it were multiplied" (steps: Suffixes) {
  set_time_limit(120s)
  tail = steps
    .map(
      ((suffix, name)) => suffixes[suffix % suffixes.size].replace(
        "~",
        field_names[name % field_names.size],
      )
    )
    .join("")
  for name in variable_names {
    for sign in [" / ", "/", " /= "] {
      for sum in sums {
        (source, product) = (
          sum.replace("~", "{name}{tail}{sign}n"),
          sum.replace("~", "{name}{tail}{sign.replace("/", "*")}n"),
        )
        expect (source, cuts(source)) == (source, cuts(product))
      }
    }
  }
}

fn cuts(source: Str) -> List<(tokens.Kind, Int, Int)> {
  tokens.scan(source, :javascript).map(token => (token.kind, token.start, token.end))
}

// Sound C# may have so few clues that it's guessed to be another language.
const class_headers = [`using System; class A {`, `public class A {`, `class A {`]

test "whatever a region's title holds, it counts for nothing" (picks: List<u8>) {
  title = "printf" + picks.map(pick => "{Char(marks[pick % marks.size])}").join("")
  for header in class_headers {
    form = "{header}\n  #region ~\n  int[] a;\n\t#endregion ~\n}"
    (source, untitled) = (form.replace("~", title), form.replace("~", ""))
    language = guess.language_of(source)
    expect language == guess.language_of(untitled)
    expect (source, brackets(source, language)) == (source, `{[]}`)
    expect tokens.scan(source, language).all(token => token.is_closed)
  }
}

test "outside C#, a region may be a field or an id" {
  expect brackets("class A \{\n#region = f();\n}\n// #endregion", :javascript) == `{()}`
  expect brackets("#region \{}\n#endregion \{}", :css) == `{}{}`
}
