import test_tabs { css }
import ./code_helpers { brackets, risky_marks }
import ./guess
import ./page_helpers { open_with }
import ./tokens

// Sound C# may have so few clues that it's guessed to be another language.
const class_headers = [`using System; class A {`, `public class A {`, `class A {`]

test "whatever a region's title holds, it counts for nothing" (picks: List<u8>) {
  title = "printf" + picks.map(pick => "{Char(risky_marks[pick % risky_marks.size])}").join("")
  for header in class_headers {
    form = "{header}\n  #region ~\n  int[] a;\n\t#endregion ~\n}"
    (source, untitled) = (form.replace("~", title), form.replace("~", ""))
    language = guess.language_of(source)
    expect language == guess.language_of(untitled)
    expect (source, brackets(source, language)) == (source, `{[]}`)
    expect tokens.scan(source, language).all(token => token.is_closed)
  }
}

test "outside C#, a region may be a field or an id" {
  expect brackets("class A \{\n#region = f();\n}\n// #endregion", :javascript) == `{()}`
  expect brackets("#region \{}\n#endregion \{}", :css) == `{}{}`
}

test "a bracket in a region's title is no slip" with test_tabs {
  tab = open_with("""
    using System;
    class Fees \{
      #region 1) Input
      int age;
      #endregion
    }
    """)
  expect tab.value("Language") == "csharp" and tab.count(css(".alert")) == 0
  tab.click("Line 3")
  expect tab.is_visible("Selected line 3")
}
