// The languages that the page can read. They all use braces, and differ in how they write strings
// and comments.
import json { Json }

pub table Language | label: Str   | nests_comments: Bool {
  c                | "C"          | false
  cpp              | "C++"        | false
  csharp           | "C#"         | false
  css              | "CSS"        | false
  dart             | "Dart"       | true
  go               | "Go"         | false
  java             | "Java"       | false
  javascript       | "JavaScript" | false
  kotlin           | "Kotlin"     | true
  php              | "PHP"        | false
  rust             | "Rust"       | true
}

Language is Json
