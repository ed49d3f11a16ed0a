test "a few lines of each language are enough" {
  expect language_of("#include <stdio.h>\nint main() \{}") == :c
  expect language_of("#include <iostream>\nint main() \{ cout << 1; }") == :cpp
  expect language_of(`public class A { void Main() { Console.Write(1); } }`) == :csharp
  expect language_of(`p { color: red; }`) == :css
  expect language_of(`void main() { var a = 1; print(a); }`) == :dart
  expect language_of(`func main() { a := 1 }`) == :go
  expect language_of(`System.out.printf("%d", 1);`) == :java
  expect language_of(`let style = { color: "red" }`) == :javascript
  expect language_of(`fun main() { val a = 1 }`) == :kotlin
  expect language_of(`function add($a, $b) { return $a + $b; }`) == :php
  expect language_of(`fn main() { let a = 1; }`) == :rust
}

test "strings and comments aren't clues" {
  expect language_of("// fn main() \{ let mut\nprintf(\"func a := fmt.b\");") == :c
}

test "strings and comments that JavaScript doesn't have aren't clues either" {
  expect language_of("# printf(\n$a = f($b);") == :php
  expect language_of("val a = \"\"\"\nmalloc(\n\"\"\"") == :kotlin
  expect language_of("echo '<style>\np \{ color: red; margin: 0 }\n</style>';") == :php
  expect language_of("a := `C:\\`\nb := `let function`") == :go
}

test "a string that runs past the end of the sample is still one string" {
  start = `Widget n; s = '${f('color: margin:`
  expect language_of(start.pad_start(sample_size) + "')}';") == :dart
}

test "a stray clue doesn't let its language hide the others" {
  expect language_of("#include <Servo.h>\nint echo = 7;") == :c
  expect language_of("/* src/*.java */ int val; System.out.print(val);") == :java
  expect language_of("<p>Don't echo</p>\n<script>f('a')</script>") == :javascript
  expect language_of("let func = `\\` a := fmt.b \\``") == :javascript
}

expect language_of("") == :javascript
expect language_of(`<style>p { color: red; margin: 0 }</style><script>f()</script>`) == :javascript

test "Flutter's arguments and React's styles aren't CSS" {
  flutter = """
    class Card extends StatelessWidget \{
      @override
      Widget build(BuildContext context) \{
        // 1) the box
        return Container(color: Colors.red, padding: pad, margin: gap);
      }
    }
    """
  expect language_of(flutter) == :dart
  expect language_of(`const styles = { box: { padding: 4, margin: 2 } }; // :(`) == :javascript
}

test "a variable's name isn't a clue" {
  expect language_of(`var $out = $("#out"); $out.text(1); $out.show();`) == :javascript
  expect language_of("int val = 5;\n/* src/*.c ( */\ntwice(val);") != :kotlin
}

test "a word that two languages share doesn't decide between them" {
  expect language_of(`let total = 5; println!("{total}");`) == :rust
  expect language_of("using UnityEngine;\npublic class Ball \{}") == :csharp
}
