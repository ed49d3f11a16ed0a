// Correct code that looks like something else, from pasting it to selecting in it.
import test_tabs
import ./page_helpers { ask_about_line, copied_lines, open_as, picked_after, warnings }

with test_tabs

const dividing = """
  const from = 200;
  const to = 800;
  const rate = (from / to) * 100; // step 1) share
  console.log(rate);
  """

test "a variable named from is divided like any other" {
  expect picked_after(2, open_as("JavaScript", dividing), 3, "from") == "( from / to )"
  tab = open_as("JavaScript", dividing.replace("step 1) share", "percent"))
  expect warnings(tab) == []
  ask_about_line(tab, 4)
  expect copied_lines(tab) == [1, 2, 3, 4]
}

test "so is a field that's named as a keyword" {
  tab = open_as("JavaScript", "const share = (stats.new / stats.all) * 100; // 1) percent")
  expect picked_after(3, tab, 1, "all") == "( stats . new / stats . all )"
}

test "so is a value with TypeScript's ! after it" {
  tab = open_as("JavaScript", "const share = (score! / n) * 100; // 1) percent")
  expect picked_after(2, tab, 1, "n") == "( score ! / n )"
}

test "a pattern after return is still a pattern" {
  expect warnings(open_as("JavaScript", "function f(s) \{\n  return /[(]/.test(s);\n}")) == []
}

const styled = """
  <style>
  .col \{ width: calc(100% / 3); /* 1) three columns */ }
  .top \{ background: url(https://example.com/a.png); }
  </style>
  <script>let a = 1; // 2) one
  </script>
  """

test "a page's style is read as CSS, though it has a script" {
  tab = open_as("JavaScript", styled)
  expect warnings(tab) == []
  expect picked_after(2, tab, 2, "calc") == "calc ( 100 % / 3 )"
  expect picked_after(2, tab, 3, "url") == "url ( https : / / example . com / a . png )"
}

test "a JSX attribute's string may run over a line end" {
  tab = open_as(
    "JavaScript",
    """
      const box = (
        <input value=\{name} placeholder="Type:
          1) your name" />
      );
      """,
  )
  expect warnings(tab) == []
  expect picked_after(3, tab, 2, "name")
    == `( < input value = { name } placeholder = "Type: 1) your name" / > )`
}

test "a string whose quote was forgotten is pointed out, and the lines below it are code" {
  tab = open_as("JavaScript", "let a=\"Ada;\nlet b=\"Obi\";\nconsole.log(b);")
  expect warnings(tab) == ["The string on line 1 is never closed. That may be your bug."]
  ask_about_line(tab, 3)
  expect copied_lines(tab) == [2, 3]
}

test "a Kotlin string's hole may have several lines" {
  tab = open_as(
    "Kotlin",
    """
      fun main() \{
        println("Total $\{marks.sumOf \{
          it * 2
        }} done :)")
      }
      """,
  )
  expect warnings(tab) == []
  expect picked_after(2, tab, 2, "println")
    == `println ( "Total ${marks.sumOf { it * 2 }} done :)" )`
}

test "so may a hole in Dart or C#" {
  (language, code) = each(
    (
      "Dart",
      "void main() \{\n  print(\"Total $\{marks.fold(0,\n    (a, b) => a + b)} done :)\");\n}",
    ),
    (
      "C#",
      "class A \{ void F() \{\n  Console.WriteLine($\"Total \{marks\n    .Sum()} done :)\");\n} }",
    ),
  )
  expect warnings(open_as(language, code)) == []
}

test "the text that a PHP file begins with is one piece" {
  text = each("Hello (it's due):", "\u{feff}<p>Hello (it's due):</p>")
  tab = open_as("PHP", "{text}\n<?php\necho 'Step 1) pay';")
  expect warnings(tab) == []
  expect picked_after(1, tab, 3, "'Step 1) pay'") == "'Step 1) pay'"
}

test "PHP with no opening tag is still code" {
  tab = open_as("PHP", "$fee = 5;\necho $fee;")
  ask_about_line(tab, 2)
  expect copied_lines(tab) == [1, 2]
}
