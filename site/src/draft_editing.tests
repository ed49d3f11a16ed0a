import test_tabs { css, open_tab }
import ./code_helpers { small_code }
import ./page_helpers {
  ask_about, ask_about_line, copied_lines, copied_text, labeled_loop, open_example, open_question,
  open_with, paste_over, picked, short_php, tap,
}

test "new code drops the selection and the adjustments, but not the words" {
  wording = Wording { question: "Why?" }
  var draft = Draft {
    code: small_code,
    anchor: :token(0),
    rung: 1,
    added: [2],
    removed: [1],
    wording,
  }

  (draft.added_functions, draft.removed_functions) = ([3], [4])
  draft.set_code(small_code)
  expect draft.anchor is not none
  draft.set_code("x")
  expect draft == Draft { code: "x", wording }
}

// What a paste does to one place in the code. A ~ makes a line unlike any other.
table Change | before: Str | after: Str {
  keep       | "a~;\n"     | "a~;\n"
  indent     | "a~;\n"     | "\ta~;\n"
  repeat     | "a~;\n"     | "a~;\na~;\n"
  rewrite    | "a~;\n"     | "b~;\n"
  delete     | "a~;\n"     | ""
  insert     | ""          | "b~;\n"
  keep_brace | "}\n"       | "}\n"
  drop_brace | "}\n"       | ""
  keep_blank | "\n"        | "\n"
  drop_blank | " \n"       | ""
}

test "a paste drops the chosen language just when it replaces over half of the nonblank lines" (
  changes: List<Change>,
) {
  var before = "", after = "first;\n"
  for index, change in changes {
    before += change.before.replace("~", "{index}")
    after += change.after.replace("~", "{index}")
  }

  kept = changes.count(change => change is :keep | :indent | :repeat | :keep_brace)
  replaced = changes.count(change => change is :rewrite | :delete | :drop_brace)
  var pasted = Draft { code: before, language: :php }
  var typed = copy pasted
  pasted.paste_code(after, Wording {})
  typed.replace_code(after, Wording {})
  expect pasted.language == if replaced > kept { none } else { Language.php }
  expect typed.language == Language.php
}

test "pasted code has its language guessed, which can be corrected" with test_tabs {
  tab = open_tab("/")
  expect tab.is_disabled("Select a part")
  tab.type("Your code", "System.out.println(1);")
  expect tab.value(css("select")) == "java" and not tab.is_disabled("Select a part")
  tab.type(css("select"), "Kotlin")
  tab.type("Your code", "System.out.println(2);")
  expect tab.value(css("select")) == "kotlin"
  tab.type("Your code", "")
  tab.type("Your code", "echo $a;")
  expect tab.value(css("select")) == "php"
}

test "a chosen language outlasts a small change, but not another program" with test_tabs {
  tab = open_tab("/")
  paste_over(tab, short_php)
  tab.type(css("select"), "PHP")
  paste_over(tab, short_php.replace("* 2", "* 3"))
  expect tab.value(css("select")) == "php"
  paste_over(tab, labeled_loop)
  expect tab.value(css("select")) == "java"
  tab.click("Select a part")
  expect tab.is_visible("Confirm Java")
}

test "typing keeps a chosen language, even over every line and after a paste" with test_tabs {
  tab = open_tab("/")
  paste_over(tab, "a;")
  tab.type(css("select"), "Go")
  paste_over(tab, "a;")
  tab.press_in("Your code", "left")
  tab.press("enter")
  expect tab.value("Your code") == "a\n;" and tab.value(css("select")) == "go"
  tab.type("Your code", "b;\nc;")
  expect tab.value(css("select")) == "go"
  paste_over(tab, "d;")
  expect tab.value(css("select")) == "javascript"
}

const copying = "let a = 1;\nlet b = a;\nconsole.log(b);"

test "a paste drops the selection and the ticks, and keeps one's own words and the limit"
    with test_tabs {
  tab = ask_about(3, copying)
  tab.type("Your question", "Why?")
  tab.type("What you expected", "2")
  tab.type("What happened", "1")
  tab.type(css("#limit"), "5")
  tab.click(css("#keep-1"))
  expect copied_lines(tab) == [2, 3]
  tab.click(css("[role=tab]:first-child"))
  paste_over(tab, copying.replace("1", "2"))
  tab.click("Select a part")
  expect picked(tab) == "" and tab.is_disabled("Ask about this")
  ask_about_line(tab, 3)
  expect tab.is_visible("At most 5 lines") and copied_lines(tab) == [1, 2, 3]
  expect copied_text(tab).starts_with("Why?\nExpected: 2\nHappened: 1\nSee line 3 (JavaScript):\n")
}

test "a paste over an example drops its words, apart from those that were rewritten"
    with test_tabs {
  tab = open_example()
  ask_about_line(tab, 18)
  tab.type("What happened", "It crashes")
  tab.click(css("[role=tab]:first-child"))
  paste_over(tab, copying)
  tab.click("Select a part")
  ask_about_line(tab, 3)
  expect copied_text(tab).starts_with("Happened: It crashes\nSee line 3 (JavaScript):\n")
}

test "an example's question doesn't stay with someone's own code" with test_tabs {
  tab = open_example()
  tab.back()
  tab.type("Your code", "a;")
  tab.click("Select a part")
  ask_about_line(tab, 1)
  expect tab.value("Your question") == "" and tab.value("What happened") == ""
}

test "a question of one's own outlasts a change to the code" with test_tabs {
  tab = open_with("a;")
  ask_about_line(tab, 1)
  tab.type("Your question", "Why?")
  tab.click(css("[role=tab]:first-child"))
  tab.type("Your code", "b = 1;\nb;")
  tab.click("Select a part")
  tab.click("Line 2")
  expect tab.texts(css("aside .bubble p")) == ["Why?", "See line 2 (JavaScript):"]
  expect tab.texts(css("aside .selected .margin")) == ["2>"]
}

test "rewording an example's question doesn't send its other words with someone's own code"
    with test_tabs {
  tab = open_question()
  tab.type("Your question", "Mine")
  tab.click(css("[role=tab]:first-child"))
  tab.type("Your code", "a;")
  tab.click("Select a part")
  tab.click("Line 1")
  expect tab.texts(css("aside .bubble p")) == ["Mine", "See line 1 (JavaScript):"]
}

test "trying an example doesn't lose one's own question" with test_tabs {
  tab = open_with("a;")
  ask_about_line(tab, 1)
  tab.type("Your question", "Mine")
  tab.click(css("[role=tab]:first-child"))
  tab.type("Your code", "")
  tab.click("A GPA that's too low")
  tab.click("Line 1")
  expect tab.texts(css("aside .bubble p")) == ["Mine", "See line 1 (Java):"]
}

test "Back keeps the selection, but changing the code drops it" with test_tabs {
  tab = open_with("a;\nb;")
  tap(tab, 2, "b")
  tab.back()
  tab.click("Select a part")
  expect picked(tab) == "b"
  tab.back()
  tab.type("Your code", "a;\nc;")
  tab.click("Select a part")
  expect picked(tab) == ""
}
