// Which cases of a switch are gathered, against a record of how the switch was written.
import test_tabs { css }
import ./code_helpers { check_reasons, gathered }
import ./page_helpers { ask_about, copied_lines }
import ./program { Program }

table Dialect | language: Language | semicolon: Str {
  c           | :c                 | ";"
  cpp         | :cpp               | ";"
  csharp      | :csharp            | ";"
  dart        | :dart              | ";"
  go          | :go                | ""
  java        | :java              | ";"
  javascript  | :javascript        | ";"
  bare_script | :javascript        | ""
  php         | :php               | ";"
}

// A statement in a case, of which `shown` lines come if it's the last of one that falls through.
table Deed    | text: Str                             | leaves: Bool | shown: Int {
  call        | "work();"                             | false        | 1
  break_out   | "break;"                              | true         | 1
  go_on       | "continue;"                           | true         | 1
  give        | "return f(\n1);"                      | true         | 2
  raise       | "throw 404;"                          | true         | 1
  jump        | "goto end;"                           | true         | 1
  fallthrough | "fallthrough;"                        | false        | 1
  may_break   | "if (late)\nbreak;"                   | false        | 2
  branches    | "if (a) \{\nbreak;\n} else \{ f(); }" | false        | 3
  repeat      | "do \{\nbreak;\n} while (a);"         | false        | 3
  long        | "f(\n1,\n2,\n3,\n4,\n5);"             | false        | 1
  inner       | "switch (b) \{\ncase 0: break;\n}"    | false        | 3
}

// What follows a case's colon, and what comes after its statements.
table Braces | opener: Str | closer: Str {
  bare       | ""          | "// break;"
  beside     | ` {`        | "}"
  below      | "\n\{"      | "};"
}

type Deeds = List<Deed> where it.size <= 2
type Label = number | letter | default

// `after` comes after the closing brace, if there is one.
data Case { label: Label, braces: Braces, deeds: Deeds, after: Deed? }
type Cases = List<Case> where it.size <= 5

fn runs_on(last: Deed?, language: Language) -> Bool {
  if language == :go { return last == Deed.fallthrough }
  deed = last else return true
  language != :dart and not deed.leaves
}

// Adds the text's lines, and returns their numbers.
fn write(edit lines: List<Text>, text: Str) -> List<Int> {
  var numbers = List<Int>()
  for line in text.lines() {
    lines.push(line)
    numbers.push(lines.size)
  }

  numbers
}

test "a case comes with just the run of cases that fall through to it" (
  cases: Cases,
  dialect: Dialect,
) {
  var lines: List<Text> = [`switch (day) {`]
  var falling = List<Int>(), expected = List<(Int, List<Int>)>()
  for case in cases {
    label = match case.label {
      :number => "case 1:"
      :letter => "case ':':"
      :default => "default:"
    }

    header = write(edit lines, label + case.braces.opener)
    expected.push((header[0], falling))
    falling += header

    var last: Deed? = none, ending = List<Int>()
    for place, next in case.deeds.map(it => some(it)) + [case.after] {
      if place == case.deeds.size { lines.push(case.braces.closer) }
      deed = next else continue
      ending = write(edit lines, deed.text.replace(";", dialect.semicolon))[..deed.shown].list()
      closing_while: List<Int> = if deed == :repeat { [ending[2]] } else { [] }
      expected.push((ending[0], falling + closing_while))
      last = deed
    }

    falling = if runs_on(last, dialect.language) { falling + ending } else { [] }
  }

  source = lines.join("\n") + "\n}"
  program = Program(source, dialect.language)
  for (line, above) in expected {
    expect (source, line, gathered(program, line).filter(it => it > 1)) == (source, line, above)
  }
}

test "a case with an arrow never falls through" {
  body = each("f();", `{ f(); }`, `{ }`, "a ? f() : g();")

  // A few lines of Java may be taken for JavaScript.
  language = each(Language.java, :javascript)
  source = "switch (day) \{\ncase 1 -> {body}\ncase 2 -> {body}\ndefault ->\nshow();\n}"
  program = Program(source, language)
  expect gathered(program, 3) == [1] and gathered(program, 5) == [1, 4]
}

test "a case is found whatever its label and its switch look like" {
  (source, language) = each(
    ("switch (p) \{\ncase Point \{ X: 0 }:\ncase Point \{ Y: 0 } q:\nshow();\n}", Language.csharp),
    ("switch ($a) \{\ncase $this->b:\ncase Day::MON:\nshow();\n}", Language.php),
  )
  expect gathered(Program(source, language), 4) == [1, 2, 3]
}

test "the first case of a PHP switch with no braces falls through" {
  source = "switch ($a):\ncase 1:\ncase 2:\nshow();\nendswitch;"
  expect gathered(Program(source, :php), 4) == [2, 3]
}

test "a function that's named goto doesn't leave its case" {
  source = "switch (a) \{\ncase 1:\ngoto('/home');\ncase 2:\nshow();\n}"
  expect gathered(Program(source, :javascript), 5) == [1, 2, 3, 4]
}

test "a break still ends its case in further braces, or before a line for the compiler" {
  body = each("f(); \{\nbreak; }", "break;\n#endif")
  expect gathered(Program("switch (a) \{\ncase 1: {body}\ncase 2:\nshow();\n}", :c), 5) == [1, 4]
}

test "an object's key isn't a case" {
  object = each(`{ default: { a: 1,`, `{ b: 1, default: { a: 1,`, `{ case: { a: 1,`)
  program = Program("x = {object}\nc: 2,\nd: 3 } };", :javascript)
  expect program.outline.statements.size == 1
}

test "a write brings the cases that fall through to it, and their lines are followed" {
  check_reasons("""
    int rate = 2;          // declares rate
    int fee;               // declares fee
    switch (age) \{         // header
      case 1: f(); break;
      case 2: g(rate);     // falls through
      default: fee = 5;    // sets fee
    }
    «print(fee);»
    """)
}

test "a missing break isn't hidden in a gap" with test_tabs {
  code = """
    #include <stdio.h>
    int main() \{
      int day = 2;
      switch (day) \{
        case 1:
          printf("Mon");
          break;
        case 2:
        case 3:
          printf("Mid");
          printf("week");
        case 4:
          printf("Thu");
      }
    }
    """
  tab = ask_about(13, code)
  expect copied_lines(tab) == [2, 3, 4, 8, 9, 11, 12, 13]
  expect tab.texts(css(".choice small"))[3..]
    == ["header", "header", "falls through", "header", "selected"]
  tab.type(css("#limit"), "4")
  expect copied_lines(tab) == [9, 11, 12, 13]
}

test "in Go, a case falls through only if it says so" with test_tabs {
  code = """
    package main
    func main() \{
      day := 2
      switch day \{
      case 1:
        fmt.Println("Mon")
      case 2:
        fmt.Println("Tue")
        fallthrough
      case 3:
        fmt.Println("Wed")
      }
    }
    """
  expect copied_lines(ask_about(11, code)) == [2, 3, 4, 7, 9, 10, 11]
}
