test "a few lines of each language are enough to guess it" {
  expect language_of("#include <stdio.h>\nint main() \{}") == :c
  expect language_of("#include <iostream>\nint main() \{ cout << 1; }") == :cpp
  expect language_of(`public class A { void Main() { Console.Write(1); } }`) == :csharp
  expect language_of(`p { color: red; }`) == :css
  expect language_of(`void main() { var a = 1; print(a); }`) == :dart
  expect language_of(`func main() { a := 1 }`) == :go
  expect language_of(`System.out.printf("%d", 1);`) == :java
  expect language_of(`let style = { color: "red" }`) == :javascript
  expect language_of(`fun main() { val a = 1 }`) == :kotlin
  expect language_of(`function add($a, $b) { return $a + $b; }`) == :php
  expect language_of(`fn main() { let a = 1; }`) == :rust
}

test "strings and comments aren't clues to the language" {
  expect language_of("// fn main() \{ let mut\nprintf(\"func a := fmt.b\");") == :c
}

test "strings and comments that JavaScript doesn't have aren't clues to the language" {
  expect language_of("# printf(\n$a = f($b);") == :php
  expect language_of("val a = \"\"\"\nmalloc(\n\"\"\"") == :kotlin
  expect language_of("echo '<style>\np \{ color: red; margin: 0 }\n</style>';") == :php
  expect language_of("a := `C:\\`\nb := `let function`") == :go
}

test "a string that runs past the end of the sample is still one string" {
  start = `Widget n; s = '${f('color: margin:`
  expect language_of(start.pad_start(sample_size) + "')}';") == :dart
}

test "a stray clue doesn't let its language hide the others" {
  expect language_of("#include <Servo.h>\nint echo = 7;") == :c
  expect language_of("/* src/*.java */ int val; System.out.print(val);") == :java
  expect language_of("<p>Don't echo</p>\n<script>f('a')</script>") == :javascript
  expect language_of("let func = `\\` a := fmt.b \\``") == :javascript
}

expect language_of("") == :javascript
expect language_of(`<style>p { color: red; margin: 0 }</style><script>f()</script>`) == :javascript

test "Flutter's arguments and React's styles aren't CSS" {
  flutter = """
    class Card extends StatelessWidget \{
      @override
      Widget build(BuildContext context) \{
        // 1) the box
        return Container(color: Colors.red, padding: pad, margin: gap);
      }
    }
    """
  expect language_of(flutter) == :dart
  expect language_of(`const styles = { box: { padding: 4, margin: 2 } }; // :(`) == :javascript
}

test "a variable's name isn't a clue to the language" {
  expect language_of(`var $out = $("#out"); $out.text(1); $out.show();`) == :javascript
  expect language_of("int val = 5;\n/* src/*.c ( */\ntwice(val);") != :kotlin
}

test "a PHP page with some jQuery in it is still PHP" {
  script = `<script>$(function () { let a = document.body; console.log(a); });</script>`
  expect language_of("<?php $a = $b + $c; echo $a, $b, $c; ?>\n{script}") == :php
}

test "a word that two languages share doesn't decide between them" {
  expect language_of(`let total = 5; println!("{total}");`) == :rust
  expect language_of("using UnityEngine;\npublic class Ball \{}") == :csharp
}

// One line that tells each language, and how it gives a value to a variable named ~.
table Sample | language: Language | opening: Str           | variable: Str {
  c          | :c                 | "typedef int n;"       | "int ~ = f(~);"
  cpp        | :cpp               | "cout << n;"           | "auto ~ = ~ + 1;"
  csharp     | :csharp            | "Console.Write(n);"    | "foreach (var ~ in all) ~.Go();"
  dart       | :dart              | "Widget n;"            | "final ~ = ~[0];"
  go         | :go                | "n := 1"               | "var ~ = f(~)"
  java       | :java              | "System.out.print(n);" | "for (int ~ : all) f(~);"
  javascript | :javascript        | "let n;"               | "for (const ~ of all) ~(1);"
  kotlin     | :kotlin            | "val n = 1"            | "var ~ = f(~)"
  rust       | :rust              | "println!();"          | "let ~ = f(~);"
}

// The ways in which each language names an argument, a key or a field ~.
table labels(language: Language) -> List<Text> {
  :csharp     => ["Box(~: 1);", "Box(1, ~: 1);"]
  :dart       => ["Box(~: 1);", "Box(\n  child: n,\n  ~: 1,\n);", `Box({~: 1});`]
  :go         => [`n = Box{size: 1, ~: 1}`]
  :javascript => [`n = { ~: 1 };`, `f({ a: { ~: 1 }, ~: 2 });`, `<p style={{ ~: 1 }}/>;`, `return { ~: 1 };`]
  :kotlin     => ["class Box(~: Int)", "var ~: Int = 1"]
  :rust       => [`struct Box { size: u8, ~: u8 }`, "let ~: u8 = 1;"]
  else        => []
}

type Label = color | margin | padding | display
type Name = val | fun | func | echo
type Addition = label(Label, form: u8) | variable(Name) | dollar_name

test "what a program names its variables, keys and arguments doesn't change its language" (
  sample: Sample,
  additions: List<Addition>,
) {
  forms = labels(sample.language)
  var source: Text = sample.opening
  for addition in additions {
    source += "\n" + match addition {
      :label(label, form) if forms.size > 0 => forms[form % forms.size].replace("~", label.name)
      :variable(name) if (name, sample) is not (:val | :fun, :kotlin) | (:func, :go) =>
        sample.variable.replace("~", name.name)
      :dollar_name if sample == :javascript => sample.variable.replace("~", "$row")
      else => ""
    }
  }

  expect language_of(source) == sample.language
}

test "a style sheet is known by any one of its properties" (label: Label) {
  form = each(`p { ~: 0 }`, `a:not(.b), * { top: 0; ~: 0; }`, `[id] { border-~: 0 }`, "~: 0;")
  expect language_of(form.replace("~", label.name)) == :css
}
