test "a few lines of each language are enough" {
  expect language_of("#include <stdio.h>\nint main() \{}") == :c
  expect language_of("#include <iostream>\nint main() \{ cout << 1; }") == :cpp
  expect language_of(`public class A { void Main() { Console.Write(1); } }`) == :csharp
  expect language_of(`p { color: red; }`) == :css
  expect language_of(`void main() { var a = 1; print(a); }`) == :dart
  expect language_of(`func main() { a := 1 }`) == :go
  expect language_of(`System.out.printf("%d", 1);`) == :java
  expect language_of(`let style = { color: "red" }`) == :javascript
  expect language_of(`fun main() { val a = 1 }`) == :kotlin
  expect language_of(`function add($a, $b) { return $a + $b; }`) == :php
  expect language_of(`fn main() { let a = 1; }`) == :rust
}

test "strings and comments aren't clues" {
  expect language_of("// fn main() \{ let mut\nprintf(\"func a := fmt.b\");") == :c
}

test "strings and comments that JavaScript doesn't have aren't clues either" {
  expect language_of("# printf(\n$a = f($b);") == :php
  expect language_of("val a = \"\"\"\nmalloc(\n\"\"\"") == :kotlin
  expect language_of("echo '<style>\np \{ color: red; margin: 0 }\n</style>';") == :php
  expect language_of("a := `C:\\`\nb := `let function`") == :go
}

test "a string that runs past the end of the sample is still one string" {
  start = `Widget n; s = '${f('color: margin:`
  expect language_of(start.pad_start(sample_size) + "')}';") == :dart
}

test "a stray clue doesn't let its language hide the others" {
  expect language_of("#include <Servo.h>\nint echo = 7;") == :c
  expect language_of("/* src/*.java */ int val; System.out.print(val);") == :java
  expect language_of("<p>Don't echo</p>\n<script>f('a')</script>") == :javascript
  expect language_of("let func = `\\` a := fmt.b \\``") == :javascript
}

expect language_of("") == :javascript
expect language_of(`<style>p { color: red; margin: 0 }</style><script>f()</script>`) == :javascript
