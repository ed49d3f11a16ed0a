import random
import test_tabs { css, open_tab }
import ./page_helpers { ask_about, ask_about_line, copied_lines, copied_text, labeled_loop, open_example, open_question, open_with, paste_over, picked, short_php, tap }

with test_tabs

test "pasted code has its language guessed, which can be corrected" {
  tab = open_tab("/")
  expect tab.is_disabled("Select a part")
  tab.type("Your code", "System.out.println(1);")
  expect tab.value(css("select")) == "java" and not tab.is_disabled("Select a part")
  tab.type(css("select"), "Kotlin")
  tab.type("Your code", "System.out.println(2);")
  expect tab.value(css("select")) == "kotlin"
  tab.type("Your code", "")
  tab.type("Your code", "echo $a;")
  expect tab.value(css("select")) == "php"
}

test "a chosen language outlasts a small change, but not another program" {
  tab = open_tab("/")
  paste_over(tab, short_php)
  tab.type(css("select"), "PHP")
  paste_over(tab, short_php.replace("* 2", "* 3"))
  expect tab.value(css("select")) == "php"
  paste_over(tab, labeled_loop)
  expect tab.value(css("select")) == "java"
  tab.click("Select a part")
  expect tab.is_visible("Confirm Java")
}

test "typing keeps a chosen language, even over every line and after a paste" {
  tab = open_tab("/")
  paste_over(tab, "a;")
  tab.type(css("select"), "Go")
  paste_over(tab, "a;")
  tab.press_in("Your code", "left")
  tab.press("enter")
  expect tab.value("Your code") == "a\n;" and tab.value(css("select")) == "go"
  tab.type("Your code", "b;\nc;")
  expect tab.value(css("select")) == "go"
  paste_over(tab, "d;")
  expect tab.value(css("select")) == "javascript"
}

const copying = "let a = 1;\nlet b = a;\nconsole.log(b);"

test "a paste drops the selection and the ticks, and keeps one's own words and the limit" {
  tab = ask_about(3, copying)
  tab.type("Your question", "Why?")
  tab.type("What you expected", "2")
  tab.type("What happened", "1")
  tab.type(css("#limit"), "5")
  tab.click(css("#keep-1"))
  expect copied_lines(tab) == [2, 3]
  tab.click(css("[role=tab]:first-child"))
  paste_over(tab, copying.replace("1", "2"))
  tab.click("Select a part")
  expect picked(tab) == "" and tab.is_disabled("Ask about this")
  ask_about_line(tab, 3)
  expect tab.is_visible("At most 5 lines") and copied_lines(tab) == [1, 2, 3]
  expect copied_text(tab).starts_with("Why?\nExpected: 2\nHappened: 1\nSee line 3 (JavaScript):\n")
}

test "a paste over an example drops its words, apart from those that were rewritten" {
  tab = open_example()
  ask_about_line(tab, 18)
  tab.type("What happened", "It crashes")
  tab.click(css("[role=tab]:first-child"))
  paste_over(tab, copying)
  tab.click("Select a part")
  ask_about_line(tab, 3)
  expect copied_text(tab).starts_with("Happened: It crashes\nSee line 3 (JavaScript):\n")
}

test "a wide screen shows a sample message until there's code, and then waits for a selection" {
  tab = open_tab("/")
  tab.resize(1280, 800)
  expect tab.is_visible(css("aside h2", text: "A message looks like this"))
  expect tab.texts(css("aside .bubble p")) == [
    "Why does my GPA lose its decimals?",
    "Expected: 4.125",
    "Happened: 4.0",
    "See line 18 (Java):",
  ]
  paste_over(tab, copying)
  expect tab.texts(css("aside h2, aside p"))
    == ["Your message", "It will appear here once you select a part."]
}

test "the examples are offered only while there's no code to lose" {
  tab = open_tab("/")
  expect tab.is_visible("A GPA that's too low")
  tab.type("Your code", "a")
  expect not tab.is_visible("A GPA that's too low")
}

test "a reload loses nothing" {
  tab = open_question()
  tab.type("Your question", "Half a ques")
  tab.type(css("#limit"), "4")
  tab.click(css("#keep-13"))
  tab.reload()
  expect tab.value("Your question") == "Half a ques"
  expect copied_lines(tab) == [4, 7, 15, 18]
}

test "a new question can be undone, until there's new code" {
  tab = open_question()
  tab.click("New question")
  expect tab.value("Your code") == ""
  tab.click("Undo")
  expect tab.value("Your code").starts_with("public class Results")
  tab.click(css("[role=tab]:nth-child(3)"))
  expect copied_lines(tab) == [1, 2, 4, 7, 13, 15, 18]
  tab.click("New question")
  tab.type("Your code", "a")
  expect not tab.is_visible("Undo")
}

test "a link to a later step begins at the first, and typing doesn't leave it" {
  tab = open_tab("/?step=ask")
  tab.type("Your code", "a")
  expect tab.is_visible("Select a part")
}

test "two tabs can each work on a question" {
  first = open_question()
  second = open_tab("/")
  second.type("Your code", "a;")
  first.type(css("#limit"), "2")
  second.click("Select a part")
  tap(second, 1, "a")
  second.click("Ask about this")
  expect copied_lines(first) == [15, 18]
  expect copied_lines(second) == [1]
}

test "a tab that's reloaded keeps its question, though another tab has begun a new one" {
  first = open_question()
  first.type("Your question", "Mine")
  open_tab("/").click("New question")
  first.reload()
  expect first.is_visible("Your question") and first.value("Your question") == "Mine"
}

test "however tabs take turns, each keeps its own code, and a new one gets the latest" {
  set_time_limit(120s)
  var dice = random.new(1), latest = "first;"
  tabs = [open_with(latest), open_tab("/"), open_tab("/")]
  tabs[0].back()
  var codes = List.filled(tabs.size, copy latest)
  for turn in 0..30 {
    at = dice.below(tabs.size)
    match dice.below(4) {
      0 => {
        latest = "code{turn};"
        tabs[at].type("Your code", latest)
        codes[at] = latest
      }
      1 if codes[at] != "" => {
        tabs[at].click("New question")
        (latest, codes[at]) = ("", "")
      }
      else => tabs[at].reload()
    }

    expect tabs.map(tab => tab.value("Your code")) == codes
    if turn % 5 == 4 {
      visitor = open_tab("/")
      expect visitor.value("Your code") == latest
      visitor.close()
    }
  }
}

test "a saved selection that doesn't fit its code is ignored" {
  tab = open_tab("/?step=ask")
  tab.store(:local, "draft", `{"code":"a;","anchor":{"lines":{"first":5,"last":9}},"rung":3}`)
  tab.visit("/?step=ask")
  expect tab.is_disabled("Ask about this")
}

test "random use doesn't break the page" {
  set_time_limit(120s)
  open_question().run_random_steps(80)
}

test "a draft that was saved before functions had ticks still opens" {
  tab = open_tab("/")
  saved = `{"code":"f();\nfunction f() {\ng();\n}","anchor":{"lines":{"first":1,"last":1}},"rung":0,"limit":9,"added":[],"removed":[3]}`
  tab.store(:local, "draft", saved)
  tab.visit("/?step=ask")
  expect copied_lines(tab) == [1, 2, 4] and tab.is_visible("At most 9 lines")
}
