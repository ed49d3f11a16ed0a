test "a few lines of each language are enough" {
  expect language_of("#include <stdio.h>\nint main() \{}") == :c
  expect language_of("#include <iostream>\nint main() \{ cout << 1; }") == :cpp
  expect language_of(`public class A { void Main() { Console.Write(1); } }`) == :csharp
  expect language_of(`p { color: red; }`) == :css
  expect language_of(`void main() { var a = 1; print(a); }`) == :dart
  expect language_of(`func main() { a := 1 }`) == :go
  expect language_of(`System.out.printf("%d", 1);`) == :java
  expect language_of(`let style = { color: "red" }`) == :javascript
  expect language_of(`fun main() { val a = 1 }`) == :kotlin
  expect language_of(`function add($a, $b) { return $a + $b; }`) == :php
  expect language_of(`fn main() { let a = 1; }`) == :rust
}

test "strings and comments aren't clues" {
  expect language_of("// fn main() \{ let mut\nprintf(\"func a := fmt.b\");") == :c
}

expect language_of("") == :javascript
expect language_of(`<style>p { color: red; margin: 0 }</style><script>f()</script>`) == :javascript
