import ./guess
import ./language { Language }

// What's selected at each tap on the first `target`.
fn taps(source: Str, target: Str, language: Language = :java) -> List<Text> {
  start = source.find_bytes(target) else panic("there's no {target}")
  rungs = ladder(Outline(tokens.scan(source, language)), Span { start, end: start + 1 })
  rungs.map(rung => "{rung.level.name}: {source[rung.span.start..rung.span.end]}")
}

test "taps widen from word to brackets to block" {
  expect taps(`a(); if (b) { sum += marks[k]; }`, "k]") == [
    "word: k",
    "brackets: [k]",
    "expression: marks[k]",
    "statement: sum += marks[k];",
    `block: if (b) { sum += marks[k]; }`,
    `everything: a(); if (b) { sum += marks[k]; }`,
  ]
}

test "a tap on a bracket begins with its pair" {
  expect taps("x = (a + b);", each("(", ")", "+"))[0] == "brackets: (a + b)"
  expect taps(`while (a) { b; }`, each(`{`, "}")) == [`block: while (a) { b; }`]
}

test "an expression is the whole chain" {
  expect taps("x = this.a(b)[c].d + e;", each("a", "d"))[1] == "expression: this.a(b)[c].d"
  expect taps("echo $a->b . $c;", "$a", language: :php)[1] == "expression: $a->b"
}

test "a branch widens to all the branches" {
  source = `if (a) { b; } else if (c) { d; } else { g; }`
  expect taps(source, "d")[2..] == [`block: else if (c) { d; }`, "branches: {source}"]
}

test "a tap on a bracket in a string or a comment selects the string or the comment" {
  expect taps(`f("a)b", c)`, ")")[..2] == [`string: "a)b"`, `brackets: ("a)b", c)`]
  expect taps(`if (a) { /* } */ b; }`, "}") == ["comment: /* } */", `block: if (a) { /* } */ b; }`]
}

// The ways to write a string or a comment, with a ~ for its contents.
table wrappers(language: Language) -> List<Text> {
  :c          => ["// ~\n", `'~'`, "// \\\n~\n"]
  :cpp        => ["// it's ~\n", `R"x(~"~)x"`]
  :csharp     => ["// ~\n", `@"~""~\"`, `$"{f("~")}"`]
  :css        => [`'~'`, "<!-- ~ -->"]
  :dart       => ["// ~\n", `r'~\'`, "'''~\n'~'''", `'${f('~')}~'`]
  :go         => ["// ~\n", "`~\n\\`"]
  :java       => ["// \"~\n", "\"\"\"\n~\"~\"\"\"", "“~”"]
  :javascript => ["// ~\n", `'~\'~'`, "`~\n$\{f(`~`)}`"]
  :kotlin     => ["// ~\n", "/* /* ~ */ ~ */", `"${f("~")}"`]
  :php        => ["# ~\n", "'~\n~'", "<<<A\n~\nA", "?> ~ <?php"]
  :rust       => ["// ~\n", `'~'`, `r#"~"~"#`]
}

table Bit      | text: Str {
  open_round   | "("
  close_round  | ")"
  open_square  | "["
  close_square | "]"
  open_curly   | `{`
  close_curly  | "}"
  operand      | "a"
  semicolon    | ";"
  condition    | "if (b)"
  otherwise    | "else"
  new_line     | "\n  "
}

type Piece = code(Bit) | prose(wrapper: u8, bracket: u8)

// The piece's text, and the bracket to put at each ~ in it.
fn spell(piece: Piece, language: Language) -> (Text, Text) {
  choices = wrappers(language) + ["/* ~\n~ */", `"~\"~"`]
  match piece {
    :code(bit) => ("{bit.text} ", "")
    :prose(wrapper, number) => ("{choices[wrapper % choices.size]} ", "{Bit.all[number % 6].text}")
  }
}

test "brackets in strings and comments never change a selection" (
  pieces: List<Piece>,
  language: Language,
) {
  var with_brackets = "", without = ""
  for piece in pieces {
    (template, bracket) = spell(piece, language)
    with_brackets += template.replace("~", bracket)
    without += template.replace("~", "x")
  }

  (noisy, quiet) = (tokens.scan(with_brackets, language), tokens.scan(without, language))
  expect noisy == quiet
  expect noisy.count(token => token.kind.is_prose()) == pieces.count(piece => piece is :prose(_, _))
  (noisy_outline, quiet_outline) = (Outline(noisy), Outline(quiet))
  for token in quiet {
    rungs = ladder(noisy_outline, span_of(token))
    expect not rungs.is_empty()
    expect rungs == ladder(quiet_outline, span_of(token))
  }
}

// As little as tells each language, so that one stray clue could outweigh it.
table opening_line(language: Language) -> Str {
  :c          => "typedef int n;"
  :cpp        => "cout << n;"
  :csharp     => "Console.Write(n);"
  :css        => `p { color: red }`
  :dart       => "Widget n;"
  :go         => "n := 1"
  :java       => "System.out.print(n);"
  :javascript => "let n;"
  :kotlin     => "val n = 1"
  :php        => "echo $n;"
  :rust       => "println!();"
}

// With a bracket after them, or as they are, these would be clues to some language.
const lures = [
  "", "printf", "int main", "String", "string", "; print", "let function", "func fmt.", "fun val",
  "echo $this", "color: margin:", "fn main",
]

test "brackets in strings and comments don't change the language that's guessed" (
  pieces: List<(Piece, u8)>,
  language: Language,
) {
  var with_brackets = "{opening_line(language)}\n"
  var without = copy with_brackets
  for (piece, pick) in pieces {
    (template, bracket) = spell(piece, language)

    // In Rust, apostrophes hold only one character.
    lure = if language == :rust and template.starts_with("'") {
      ""
    } else {
      lures[pick % lures.size]
    }

    with_brackets += template.replace("~", "{lure}{bracket}")
    without += template.replace("~", "{lure}x")
  }

  expect (guess.language_of(with_brackets), guess.language_of(without)) == (language, language)
  expect tokens.scan(with_brackets, language) == tokens.scan(without, language)
}

// What can go around a value or a statement, and the widths that it adds. The last is all of it.
type Bracketing = call | index | group | list
type Block = branch | branches | repeat | function

table bracket_widths(bracketing: Bracketing) -> List<Text> {
  :call  => ["(1, ~)", "a.f(1, ~)"]
  :index => ["[~]", "rows[~].mark"]
  :group => [`(")" + ~)`]
  :list  => ["[~, 2 /* ] */]"]
}

table block_widths(block: Block) -> List<Text> {
  :branch   => [`if (b) { g(); ~ }`]
  :branches => [`else { ~ }`, `if (b) { g(); } else { ~ }`]
  :repeat   => ["while (b)\n\{\n  ~ // }\n}"]
  :function => ["void h(int n) \{\n~\ng();\n}"]
}

type Bracketings = List<Bracketing> where it.size <= 6
type Blocks = List<Block> where it.size <= 6

test "taps widen through every bracket and block around a word, and nothing else" (
  bracketings: Bracketings,
  blocks: Blocks,
) {
  statement: List<Text> = ["total = ~;"]
  var expected: List<Text> = ["tapped"]
  for widths in bracketings.map(bracket_widths) + [statement] + blocks.map(block_widths) {
    inner = copy expected[expected.size - 1]
    expected += widths.map(width => width.replace("~", inner))
  }

  source = "before(); {expected[expected.size - 1]} after();"
  expect taps(source, "tapped").map(tap => "{tap.cut_text(": ").1 else ""}") == expected + [source]
}
