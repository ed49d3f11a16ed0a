import test_tabs { css }
import ./page_helpers { ask_about, copied_at, copied_lines, open_example, open_question, tap }

with test_tabs

test "a lower limit cuts the distant lines, and says so" {
  tab = open_question()
  expect tab.is_visible("Nothing had to be cut.")
  tab.type(css("#limit"), "4")
  expect copied_lines(tab) == [7, 13, 15, 18]
  expect tab.is_visible("At most 4 lines") and tab.is_visible("3 distant lines were cut to fit.")
  expect tab.texts(css(".choice small")) == [
    "header, cut to fit",
    "header, cut to fit",
    "declares units, cut to fit",
    "declares load",
    "header",
    "sets load",
    "selected",
  ]
}

test "the selected lines stay at any limit, and can't be unticked" {
  tab = open_example()
  tap(tab, 16, "}")
  tab.click("Ask about this")
  tab.type(css("#limit"), "1")
  expect copied_lines(tab) == [13, 14, 15, 16]
  expect tab.is_visible("It's longer, since lines you chose always stay.")
  expect tab.is_disabled(css("#keep-14"))
}

test "lines can be taken out, put in and reset" {
  tab = open_question()
  tab.click(css("#keep-1"))
  tab.click("Show lines 19-26")
  tab.click(css("#keep-19"))
  expect copied_lines(tab) == [2, 4, 7, 13, 15, 18, 19]
  expect not tab.is_checked(css("#keep-1")) and tab.is_checked(css("#keep-19"))
  tab.click("Reset")
  expect copied_lines(tab) == [1, 2, 4, 7, 13, 15, 18]
}

test "ticking a line that was cut keeps it, in place of the farthest one left" {
  tab = open_question()
  tab.type(css("#limit"), "4")
  tab.click(css("#keep-2"))
  expect copied_lines(tab) == [2, 13, 15, 18]
}

test "a line that was added stays over the limit, and each line says why it's in or out" {
  tab = ask_about(4, "let a = 1;\nlet b = 2;\na += 3;\nconsole.log(a);")
  tab.click("Show line 2")
  tab.click(css("#keep-2"))
  expect copied_at(tab, 1) == [2, 4]
  expect tab.is_visible("At most 1 line")
  expect tab.is_visible("It's longer, since lines you chose always stay.")
  expect tab.texts(css(".choice small"))
    == ["declares a, cut to fit", "added by you", "sets a, cut to fit", "selected"]
}

test "a line that was taken out comes back once it's selected" {
  tab = open_example()
  tap(tab, 15, ";")
  tab.click("Ask about this")
  tab.click(css("#keep-13"))
  tab.back()
  tap(tab, 15, ";")
  tab.click("Ask about this")
  expect copied_lines(tab).has(13)
}

test "Make room finds the least limit for ordinary lines too, and leaves out those that are unticked" {
  tab = open_question()
  tab.click(css("#keep-1"))
  tab.type(css("#limit"), "2")
  tab.click("Make room")
  expect tab.is_visible("At most 6 lines") and copied_lines(tab) == [2, 4, 7, 13, 15, 18]
}
