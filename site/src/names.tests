import ./code_helpers { named }
import ./program { Lines, Program }
import ./support

test "nothing is assigned in a string or a comment" {
  expect named(:assigns, `f("a = 1"); // b = 2`, :c) == ""
}

test "the names in a string's holes are read" {
  expect named(:reads, "`x $\{a + b} x`", :javascript) == "a b"
  expect named(:reads, `"x $a, {$b}"`, :php) == "a b"
  expect named(:reads, `$"x {a}" + "{x}"`, :csharp) == "a"
}

test "a CSS variable is one name, with its hyphens" {
  expect named(:declares, `:root { --main-color: red; color: var(--other) }`, :css)
    == "--main-color"
}

test "a name in a hole is read whatever is next to it" {
  expect named(:reads, `"₦$total $a$b $name’s"`, :kotlin) == "total a b name"
  expect named(:reads, "`$\{f(\{ x: a }, b)} $\{ok ? `$\{c}` : d}`", :javascript)
    == "f x a b ok c d"
}

expect named(:reads, `"{$this->total} $this->count"`, :php) == "this total this count"
expect named(:reads, `"{total:.2} {{x}}"`, :rust) == "total"

// The ways to show a variable ~ inside a string.
table Hole      | language: Language | quote: Str | closer: Str | form: Str {
  kotlin        | :kotlin            | `"`        | `"`         | "$~"
  kotlin_braces | :kotlin            | `"`        | `"`         | `${all.map { "}" } + ~}`
  dart          | :dart              | "'"        | "'"         | "$~"
  dart_braces   | :dart              | "'"        | "'"         | `${f('text', ~)}`
  php           | :php               | `"`        | `"`         | "$~"
  php_braces    | :php               | `"`        | `"`         | `{$all["text"][$~]}`
  php_heredoc   | :php               | "<<<A\n"   | "\nA"       | "$~"
  script        | :javascript        | "`"        | "`"         | `${~}`
  script_object | :javascript        | "`"        | "`"         | `${f({ size: 1 }, ~)}`
  script_nested | :javascript        | "`"        | "`"         | "$\{ok ? `text $\{1}` : ~}"
  script_inner  | :javascript        | "`"        | "`"         | "$\{f(`text $\{~}`)}"
  csharp        | :csharp            | `$"`       | `"`         | `{f("text", ~):N2}`
  csharp_raw    | :csharp            | `$"""`     | `"""`       | `{~}`
  rust          | :rust              | `"`        | `"`         | `{~:>8}`
}

const fillers = ["", " ", " text ", "₦", "’s ", "°", "🎉", ": ", "\\n"]

type Fillings = List<u8> where 1 <= it.size <= 4

test "every name that a string shows is followed, and none of its words" (fillings: Fillings) {
  for hole in Hole.all {
    var string = "{hole.quote}text ", assignments = List<Text>()
    for index, filling in fillings {
      string += fillers[filling % fillers.size] + hole.form.replace("~", "name{index}")
      assignments.push("name{index} = 1;")
    }

    sigil = if hole.language == :php { "$" } else { "" }
    lines = (assignments + ["text = 1;"]).map(line => sigil + line)
    program = Program(lines.join("\n") + "\nshow({string}{hole.closer});", hole.language)
    found = support.gather(program, program.span_of(Lines {
      first: lines.size + 1,
      last: program.lines.size,
    })).reasons

    expect (string, found.keys().sorted().map(line => lines[line - 1]))
      == (string, lines[..fillings.size].list())
  }
}
