// The draft that the browser saves, in one tab or several.
import random
import test_tabs { css, open_tab }
import ./page_helpers { copied_lines, open_question, open_with, tap }

with test_tabs

test "a reload keeps the question, the selection, the limit and the ticks" {
  tab = open_question()
  tab.type("Your question", "Half a ques")
  tab.type(css("#limit"), "4")
  tab.click(css("#keep-13"))
  tab.reload()
  expect tab.value("Your question") == "Half a ques"
  expect copied_lines(tab) == [4, 7, 15, 18]
}

test "a new question can be undone, until there's new code" {
  tab = open_question()
  tab.click("New question")
  expect tab.value("Your code") == ""
  tab.click("Undo")
  expect tab.value("Your code").starts_with("public class Results")
  tab.click(css("[role=tab]:nth-child(3)"))
  expect copied_lines(tab) == [1, 2, 4, 7, 13, 15, 18]
  tab.click("New question")
  tab.type("Your code", "a")
  expect not tab.is_visible("Undo")
}

test "two tabs can each work on a question" {
  first = open_question()
  second = open_tab("/")
  second.type("Your code", "a;")
  first.type(css("#limit"), "2")
  second.click("Select a part")
  tap(second, 1, "a")
  second.click("Ask about this")
  expect copied_lines(first) == [15, 18]
  expect copied_lines(second) == [1]
}

test "a tab that's reloaded keeps its question, though another tab has begun a new one" {
  first = open_question()
  first.type("Your question", "Mine")
  open_tab("/").click("New question")
  first.reload()
  expect first.is_visible("Your question") and first.value("Your question") == "Mine"
}

test "however tabs take turns, each keeps its own code, and a new one gets the latest" {
  set_time_limit(120s)
  var dice = random.new(1), newest = "first;"
  tabs = [open_with(newest), open_tab("/"), open_tab("/")]
  tabs[0].back()
  var codes = List.filled(tabs.size, copy newest)
  for turn in 0..30 {
    at = dice.below(tabs.size)
    match dice.below(4) {
      0 => {
        newest = "code{turn};"
        tabs[at].type("Your code", newest)
        codes[at] = newest
      }
      1 if codes[at] != "" => {
        tabs[at].click("New question")
        (newest, codes[at]) = ("", "")
      }
      else => tabs[at].reload()
    }

    expect tabs.map(tab => tab.value("Your code")) == codes
    if turn % 5 == 4 {
      visitor = open_tab("/")
      expect visitor.value("Your code") == newest
      visitor.close()
    }
  }
}

test "a saved selection that doesn't fit its code is ignored" {
  tab = open_tab("/?step=ask")
  tab.store(:local, "draft", `{"code":"a;","anchor":{"lines":{"first":5,"last":9}},"rung":3}`)
  tab.visit("/?step=ask")
  expect tab.is_disabled("Ask about this")
}

test "a draft that was saved before functions had ticks still opens" {
  tab = open_tab("/")
  saved = `{"code":"f();\nfunction f() {\ng();\n}","anchor":{"lines":{"first":1,"last":1}},"rung":0,"limit":9,"added":[],"removed":[3]}`
  tab.store(:local, "draft", saved)
  tab.visit("/?step=ask")
  expect copied_lines(tab) == [1, 2, 4] and tab.is_visible("At most 9 lines")
}

test "a saved draft opens with its selection, its words and its ticks on lines and functions" {
  pasted = """
    function big(x) \{
      x = x + 1;
      return x;
    }
    function small(y) \{
      return y;
    }
    let a = small(1);
    let c = 0;
    let b = big(2);
    show(f(a, b));
    """
  saved = `{"code":"~","anchor":{"token":131},"rung":1,"wording":{"question":"Why?","expected":"","happened":""},"limit":4,"added":[9],"removed":[5,6,7],"added_functions":[0],"removed_functions":[16]}`
  tab = open_tab("/")
  tab.store(:local, "draft", saved.replace("~", pasted.replace("\n", "\\n")))
  tab.visit("/?step=ask")
  expect copied_lines(tab) == [1, 2, 3, 4, 8, 9, 10, 11]
  expect tab.texts(css("aside .bubble p")) == ["Why?", "See `(a, b)` on line 11 (JavaScript):"]
}
