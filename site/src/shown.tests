// Which headers come with a line, and which lines a statement is shown by.
import test_tabs { css }
import ./code_helpers { check_reasons, gathered_for, gathered_for_show }
import ./language { Language }
import ./page_helpers { ask_about, copied_lines, labeled_loop }

test "an else brings the conditions that failed, and a case its switch" {
  check_reasons("""
    switch (a) \{           // header
      case 1:
        break;
      case 2:              // header
        if (b) \{           // header
          f();
        } else if (c) \{    // header
          g();
        } else \{           // header
          «/* here */»
        }
    }
    """)
}

test "long data is shown by its first line, and nested calls by the lines that open them" {
  check_reasons(
    """
      final rows = [         // declares rows
        1,
        2,
        3,
        4,
      ];
      show(Page(             // header
        title: 'a',
        body: Column(        // header
          gap: 1,
          children: «rows»,
        ),
      ));
      """,
    language: :dart,
  )
}

test "the do around a write brings its while, and what that tests" {
  check_reasons("""
    int tries = 3;         // declares tries
    do                     // header
      pin = read();        // sets pin
    while (tries > 0);     // header
    «print(pin);»
    do \{ pin++; }
    while (pin < 9);
    """)
}

test "a comment brings the while of a do that it's in, and not of one that follows it" {
  check_reasons("do \{ // header\n«/* here */»\ndo \{\n} while (a);\n} while (b); // header")
}

// Assignments whose values have braces or branches. A line may end at any ~.
table assignments(language: Language) -> List<Text> {
  :kotlin            => [
    "val v = when \{~$one > $two -> 1\n ok($three) -> 2\n else -> $four~}",
    "val v = when ($one) \{~$two -> 1\n in 1 until $three -> \{~2 + $four~}~}",
    `v += if ($one) {~$two * $three~}~else if (ok($four)) { 1 }~else {~2~}`,
    `val v = if ($one)~$two~else if ($three)~1~else~$four`,
    `val v = try {~$one~}~catch (e: Exception) {~$two~}~finally { $three }`,
    `val v = $one.filter {~it > $two~}~.map { it * $three }~.take($four)`,
  ]
  :java              => [
    `String v = switch ($one) {~case $two -> "a";~case 2, $three -> "b";~default -> {~yield $four;~}~};`,
    `v = switch (f($one, $two)) {~case 1:~yield $three;~default:~yield $four;~};`,
  ]
  :csharp            => [
    `var v = ($one, $two) switch {~(1, 2) => 1,~_ when $three => 2,~_ =>~$four~};`,
    `var v = $one switch {~< $two => 1,~> $three => 2,~0 or $four => 3,~_ => 4~};`,
    `var v = new Pupil($one) {~Name = $two,~Age = $three,~Mark =~$four~};`,
  ]
  :dart              => [`final v = switch ($one) {~> $two => 1,~$three => 2,~_ =>~$four,~};`]
  :rust              => [
    `let v = match $one[0] {~n if n > $two => 1,~0 => $three,~_ =>~$four,~};`,
    `let v = if 9 > $one * $two {~$three * $four~}~else {~0~};`,
    `let v = {~let n = $one;~let m = $two;~n +~m~};`,
  ]
  :php               => [`$v = match ($one) {~$two => 1,~2, $three => 2,~default =>~$four,~};`]
  :go                => [`v := []int{~$one,~$two,~$three,~$four,~}`]
  // This is the guess for a few lines of Rust.
  :javascript        => [`let v = match $one {~1 => $two,~2 => $three,~3 => 0,~_ => $four,~};`]
  :c or :cpp or :css => []
}

test "an assignment of up to five lines comes whole, and each gathered line is followed" (
  line_ends: u8,
) {
  inputs = ["$one", "$two", "$three", "$four"]
  for language in Language.all {
    for form in assignments(language) {
      var text = ""
      for index, piece in form.split('~') {
        text += "{piece}{if (line_ends >> index) & 1 == 1 { "\n" } else { " " }}"
      }

      lines = text.trim().lines().map(line => copy line)
      shown = if lines.size <= 5 { lines[..] } else { lines[..1] }
      needed = inputs.filter(name => shown.any(line => line.contains(name)))
      body = inputs.map(name => "{name} = 0;") + lines + ["other();"]
      expect gathered_for("$v", body, language) == needed.map(name => "{name} = 0;") + shown.list()
    }
  }
}

test "the subject of the branches around a selection is followed" {
  header = each(`val name = when (day) {`, `return when (day) {`, `fun name() = when (f(day)) {`)
  check_reasons(
    """
      val day = 2            // declares day
      val other = 3
      {header}               // header
        1 -> other
        «else -> "?"»
      }
      """,
    language: :kotlin,
  )
}

// A loop or a branch, with a ~ for its body, and how its language writes a label.
table Labeled | language: Language | label: Str | form: Str {
  java_for    | :java              | "outer:"   | "for (int i = 0; i < n; i++)|~"
  java_while  | :java              | "a: b:"    | "while (n > 0)|~"
  java_do     | :java              | "outer:"   | "do|~|while (n > 0);"
  c_if        | :c                 | "retry:"   | "if (n)|~"
  c_else      | :c                 | "retry:"   | "if (n) f();|else|~"
  script_var  | :javascript        | "outer:"   | "for (var i = 0; i < n; i++)|~"
  script_of   | :javascript        | "outer:"   | "for (const i of n)|~"
  kotlin_for  | :kotlin            | "outer@"   | "for (i in 0..n)|~"
  dart_for    | :dart              | "outer:"   | "for (var i in n)|~"
  php_each    | :php               | "again:"   | "foreach (n as k => i)|~"
}

test "a label comes with its statement, and changes nothing else that's gathered" {
  labeled = each(Labeled.all)
  body = each("total += i;", `{|total += i;|}`)
  (before, after) = each(("", ""), (`void g() {`, "}"), (`switch (c) { case 1:`, "}"))
  source = "n = 1;|i = 2;|total = 0;|{before}|LABEL|{labeled.form.replace("~", body)}|SHOW|{after}"
  for shown in ["show(total);", "show(i);"] {
    code = source.replace("SHOW", shown)
    plain = gathered_for_show(code.replace("LABEL", ""), labeled.language)
    expected = if plain.has(6) { (plain + [5]).sorted() } else { plain }
    expect gathered_for_show(code.replace("LABEL", labeled.label), labeled.language) == expected
  }
}

test "a labeled loop with no braces keeps its header" with test_tabs {
  expect copied_lines(ask_about(5, labeled_loop)) == [1, 2, 3, 4, 5]
}

test "a do comes with its while" with test_tabs {
  code = """
    #include <stdio.h>
    int main() \{
      int tries = 0;
      int pin;
      do \{
        scanf("%d", &pin);
        printf("Wrong");
        tries++;
      } while (tries > 3);
    }
    """
  expect copied_lines(ask_about(7, code)) == [2, 3, 5, 7, 8, 9]
}

const graded = """
  fun main() \{
    val score = readln().toInt()
    val bonus = 5
    val grade = when \{
      score > 70 -> "A"
      else -> "F"
    }
    println(grade)
  }
  """

test "a short when that's assigned comes whole, with what it tests" with test_tabs {
  expect copied_lines(ask_about(8, graded)) == [1, 2, 4, 5, 6, 7, 8]
}

test "the branches of an assigned when are marked, unticked and cut like any supporting line"
    with test_tabs {
  tab = ask_about(8, graded)
  expect tab.texts(css(".choice small")) == [
    "header", "declares score", "declares grade", "declares grade", "declares grade",
    "declares grade", "selected",
  ]
  tab.click(css("#keep-6"))
  expect copied_lines(tab) == [1, 2, 4, 5, 7, 8]
  tab.type(css("#limit"), "2")
  expect copied_lines(tab) == [5, 7, 8]
}

test "a short switch that's assigned comes whole, with its subject" with test_tabs {
  code = """
    int day = 2;
    String name = switch (day) \{
      case 1 -> "Mon";
      default -> "?";
    };
    System.out.println(name);
    """
  expect copied_lines(ask_about(6, code)) == [1, 2, 3, 4, 5, 6]
}

test "a long when that's assigned is shown by its first line, with its subject" with test_tabs {
  code = """
    fun main() \{
      val day = 2
      val name = when (day) \{
        1 -> "Mon"
        2 -> "Tue"
        3 -> "Wed"
        else -> "?"
      }
      println(name)
    }
    """
  expect copied_lines(ask_about(9, code)) == [1, 2, 3, 9]
}
