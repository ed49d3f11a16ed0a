import test_tabs { BrowserTab, css }
import ./page_helpers {
  ask_about, averaging, big_and_small, copied_at, copied_lines, open_example, open_question, tap,
}

with test_tabs

test "a lower limit cuts the distant lines, and says so" {
  tab = open_question()
  expect tab.is_visible("Nothing had to be cut.")
  tab.type(css("#limit"), "4")
  expect copied_lines(tab) == [7, 13, 15, 18]
  expect tab.is_visible("At most 4 lines") and tab.is_visible("3 distant lines were cut to fit.")
  expect tab.texts(css(".choice small")) == [
    "header, cut to fit",
    "header, cut to fit",
    "declares units, cut to fit",
    "declares load",
    "header",
    "sets load",
    "selected",
  ]
}

test "the selected lines stay at any limit, and can't be unticked" {
  tab = open_example()
  tap(tab, 16, "}")
  tab.click("Ask about this")
  tab.type(css("#limit"), "1")
  expect copied_lines(tab) == [13, 14, 15, 16]
  expect tab.is_visible("It's longer, since lines you chose always stay.")
  expect tab.is_disabled(css("#keep-14"))
}

test "lines can be taken out, put in and reset" {
  tab = open_question()
  tab.click(css("#keep-1"))
  tab.click("Show lines 19-26")
  tab.click(css("#keep-19"))
  expect copied_lines(tab) == [2, 4, 7, 13, 15, 18, 19]
  expect not tab.is_checked(css("#keep-1")) and tab.is_checked(css("#keep-19"))
  tab.click("Reset")
  expect copied_lines(tab) == [1, 2, 4, 7, 13, 15, 18]
}

test "ticking a line that was cut keeps it, in place of the farthest one left" {
  tab = open_question()
  tab.type(css("#limit"), "4")
  tab.click(css("#keep-2"))
  expect copied_lines(tab) == [2, 13, 15, 18]
}

test "a line that was added stays over the limit, and each line says why it's in or out" {
  tab = ask_about(4, "let a = 1;\nlet b = 2;\na += 3;\nconsole.log(a);")
  tab.click("Show line 2")
  tab.click(css("#keep-2"))
  expect copied_at(tab, 1) == [2, 4]
  expect tab.is_visible("At most 1 line")
  expect tab.is_visible("It's longer, since lines you chose always stay.")
  expect tab.texts(css(".choice small"))
    == ["declares a, cut to fit", "added by you", "sets a, cut to fit", "selected"]
}

test "a line that was taken out comes back once it's selected" {
  tab = open_example()
  tap(tab, 15, ";")
  tab.click("Ask about this")
  tab.click(css("#keep-13"))
  tab.back()
  tap(tab, 15, ";")
  tab.click("Ask about this")
  expect copied_lines(tab).has(13)
}

test "Make room finds the least limit for ordinary lines, and leaves out those that are unticked" {
  tab = open_question()
  tab.click(css("#keep-1"))
  tab.type(css("#limit"), "2")
  tab.click("Make room")
  expect tab.is_visible("At most 6 lines") and copied_lines(tab) == [2, 4, 7, 13, 15, 18]
}

test "a function that's cut is named, and Make room brings it back" {
  tab = ask_about(5, averaging)
  expect not tab.is_visible("Make room") and tab.count(css(".cut-functions")) == 0
  tab.type(css("#limit"), "8")
  expect tab.texts(css(".limit small"))
    == ["4 distant lines were cut to fit.", "Function cut: average"]
  tab.click("Make room")
  expect tab.is_visible("At most 9 lines") and tab.is_visible("Nothing had to be cut.")
  expect not tab.is_visible("Make room")
  expect copied_lines(tab) == [1, 2, 3, 4, 5, 7, 8, 11, 12, 13]
}

test "Make room stops at 40, though a longer function is still cut" {
  tab = ask_about(1, "f();\nfunction f() \{\n{"g();\n".repeat(39)}}")
  tab.click("Make room")
  expect tab.is_visible("At most 40 lines") and tab.is_visible("Function cut: f")
  expect not tab.is_visible("Make room") and copied_lines(tab) == [1, 2]
}

test "a body's line is ticked and unticked like any other" {
  tab = ask_about(5, averaging)
  tab.click(css("#keep-8"))
  expect copied_at(tab, 8) == [1, 2, 3, 4, 5, 7, 11, 12, 13]
  expect copied_at(tab, 6) == [1, 2, 3, 4, 5, 7]
  tab.click(css("#keep-12"))
  expect copied_lines(tab) == [2, 3, 4, 5, 7, 12]
}

fn tick(tab: BrowserTab, name: Str) { tab.click(css(".function-choice code", text: name)) }

test "a function's tick takes out all of its lines, and puts them back" {
  tab = ask_about(11, big_and_small)
  tab.type(css("#limit"), "8")
  expect tab.texts(css(".function-choice")) == ["big lines 1-5", "small lines 6-8, cut to fit"]
  tick(tab, "big")
  expect copied_lines(tab) == [6, 7, 8, 9, 10, 11]
  expect not tab.is_checked("big lines 1-5") and tab.is_checked("small lines 6-8")
  expect tab.count(css(".cut-functions")) == 0 and not tab.is_checked(css("#keep-2"))
  tab.reload()
  tick(tab, "big")
  expect copied_lines(tab) == [1, 2, 3, 4, 5, 6, 9, 10, 11] and tab.is_disabled("Reset")
}

test "a cut function that's ticked comes whole, and pushes out no ordinary line" {
  tab = ask_about(5, averaging)
  expect copied_at(tab, 4) == [3, 4, 5, 7]
  tick(tab, "average")
  expect copied_lines(tab) == [3, 4, 5, 7, 8, 11, 12, 13]
  expect tab.is_visible("It's longer, since lines you chose always stay.")
  tab.click(css("#keep-11"))
  expect copied_lines(tab) == [3, 4, 5, 7, 8, 12, 13] and not tab.is_checked("average lines 7-13")
  tab.click("Reset")
  expect copied_lines(tab) == [3, 4, 5, 7]
}

test "an outer declaration is dropped when the last function that needs it is unticked" {
  tab = ask_about(8, """
    const rate = 2;
    function fee() \{
      return rate;
    }
    function tax() \{
      return rate;
    }
    show(fee() + tax());
    """)
  tick(tab, "fee")
  expect copied_lines(tab) == [1, 5, 6, 7, 8]
  expect copied_at(tab, 3) == [5, 8] and tab.is_visible("Function cut: tax")
  tick(tab, "tax")
  tick(tab, "tax")
  expect copied_at(tab, 12) == [8]
}

test "the functions and Make room fit a phone, however long their names are" {
  name = "calculate{"AverageScore".repeat(5)}"
  tab = ask_about(5, averaging.replace("average", name))
  tab.resize(360, 740)
  tab.type(css("#limit"), "8")
  expect tab.is_visible("Make room") and tab.is_visible("Function cut: {name}")
  for part in ["html", ".limit", ".functions"] { expect not tab.overflows_horizontally(css(part)) }
}
