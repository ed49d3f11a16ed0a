import test_tabs { css, open_blank_tab }
import ./page_helpers { open_example, open_with, picked, short_php, tap }

with test_tabs

test "each tap widens the selection, and the ladder narrows it again" {
  tab = open_example()
  expect tab.is_disabled("Ask about this")
  for expected in ["units", "units [ i ]", "load += units [ i ] ;"] {
    tap(tab, 15, "units")
    expect picked(tab) == expected
  }

  tap(tab, 15, "units")
  expect tab.texts(css(".line.selected .line-number")) == ["13", "14", "15", "16"]
  expect tab.texts(css(".ladder [aria-pressed=true]")) == ["block 13–16"]
  tab.click("word")
  expect picked(tab) == "units"
  tab.click("Deselect")
  expect picked(tab) == "" and tab.is_disabled("Ask about this")
}

test "a brace in a string doesn't end its block" {
  tab = open_example()
  tap(tab, 20, `{`)
  expect tab.texts(css(".line.selected .line-number")) == ["20", "21", "22"]
}

test "the supporting lines are marked and counted" {
  tab = open_example()
  tap(tab, 18, "load")
  expect tab.texts(css(".line.supporting .line-number")) == ["1", "2", "4", "7", "13", "15"]
  expect tab.texts(css(".key")) == ["Selected line 18", "6 supporting lines"]
}

test "two line numbers select a run, and the hints say what a tap will do" {
  tab = open_with("a;\nb;\nc;")
  tab.click("Line 3")
  expect tab.is_visible("Tap another number for a run of lines.")
  tab.click("Line 2")
  expect picked(tab) == "b ; c ;" and tab.is_visible("Tap the yellow part again to widen it.")
  tap(tab, 2, "b")
  expect tab.is_visible("That's the widest. Tap a word to start over.")
  tap(tab, 2, "b")
  expect picked(tab) == "b"
}

test "a brace with no partner is pointed out" {
  tab = open_with("f() \{\n  if (a) \{\n    b;\n}")
  tab.click("Confirm JavaScript")
  expect tab.is_visible(`The { on line 2 seems to have no partner. That may be your bug.`)
  expect tab.texts(css("#line-2 .slip")) == [`{`]
}

test "on a small phone, a tap doesn't move the dock over what was tapped" {
  tab = open_example()
  tab.resize(320, 640)
  before = tab.bounding_box(css(".dock"))
  tap(tab, 4, "2")
  expect tab.bounding_box(css(".dock")) == before
  expect not tab.overflows_horizontally(css("html"))
}

test "the keyboard moves, widens and narrows the selection" {
  tab = open_with("a = b;\n\nf(c, d);")
  tab.focus(css(".code"))
  for (key, expected) in [
    ("down", "a"), ("up", "a"), ("down", "f"), ("right", "c"), ("enter", "( c , d )"),
    ("backspace", "c"), ("backspace", "c"), ("left", "f"), ("up", "a"), ("escape", ""),
  ] {
    tab.press(key)
    expect picked(tab) == expected
  }
}

test "the keyboard selects a run of lines" {
  tab = open_with("a;\nb;\nc;")
  tab.focus(css(".code"))
  for key in ["down", "shift+down", "shift+down"] { tab.press(key) }
  expect picked(tab) == "a ; b ;"
}

test "any run that two line numbers select can be selected by keys, from either end" {
  set_time_limit(120s)
  tab = open_with("f() \{\n\n  a; b;\n  c;\n}")
  (numbers, worded) = ([1, 3, 4, 5], [1, 3, 4])
  for steps, from in worded {
    for place, to in numbers {
      tab.click("Line {from}")
      if to != from { tab.click("Line {to}") }
      tapped = (picked(tab), tab.texts(css(".key")))

      tab.focus(css(".code"))
      tab.press("escape")
      for _ in 0..=steps { tab.press("down") }
      for _ in 0..=(place - steps).abs() {
        tab.press(if to < from { "shift+up" } else { "shift+down" })
      }

      expect (picked(tab), tab.texts(css(".key"))) == tapped
      tab.press("escape")
    }
  }
}

test "a finger's quick taps each widen the selection" {
  tab = open_blank_tab()
  tab.add_touch_screen()
  tab.resize(360, 740)
  tab.visit("/")
  tab.tap("A GPA that's too low")
  for expected in ["2", `{ 3 , 2 , 3 }`, `int [ ] units = { 3 , 2 , 3 } ;`] {
    tab.tap(css("#line-4 .token", text: "2"))
    expect picked(tab) == expected
  }
}

test "every line is drawn as it was pasted, even inside a long comment" {
  tab = open_with("a = 1; /* (\n\n  b */ f(\"₦\", c);")
  expect tab.texts(css(".line code")) == ["a = 1; /* (", "", "b */ f(\"₦\", c);"]
  tap(tab, 3, "b */")
  expect tab.is_visible("Selected lines 1-3")
}

test "a bracket in a comment doesn't change the selection by way of the guessed language" {
  tab = open_with("total($price, # like printf(\n  $count);")
  tap(tab, 1, "$price")
  tap(tab, 1, "$price")
  expect picked(tab) == "( $price , # like printf( $count )"
}

test "a bracket in a comment isn't called a bug because of a wrong guess" {
  tab = open_with(short_php)
  expect tab.texts(css(".alert")) == [
    "The ) on line 2 seems to have no partner. JavaScript is only a guess, so check the language above.",
  ]
  expect tab.value(css("select")) == "javascript"
  tab.type(css("select"), "PHP")
  expect tab.count(css(".alert")) == 0
  tab.click("Line 3")
  expect tab.texts(css("aside .bubble p")) == ["See line 3 (PHP):"]
}

test "once the guess is confirmed, a slip may be the bug, and the selection stays" {
  tab = open_with(short_php)
  tap(tab, 3, "$age")
  tab.click("Confirm JavaScript")
  expect tab.is_visible("The ) on line 2 seems to have no partner. That may be your bug.")
  expect picked(tab) == "$age" and tab.value(css("select")) == "javascript"
  expect not tab.is_visible("Confirm JavaScript")
}

test "the language is shown though there's no warning, and needs no confirming once it's chosen" {
  tab = open_example()
  expect tab.value("Language") == "java" and tab.is_visible("Confirm Java")
  tab.type("Language", "Kotlin")
  tab.reload()
  expect tab.value("Language") == "kotlin" and not tab.is_visible("Confirm Kotlin")
}

test "a string or a comment that's left open is blamed only once the language is confirmed" {
  (code, what) = each(("f('a);", "string"), ("f(); /* a", "comment"))
  tab = open_with(code)
  slip = "The {what} on line 1 is never closed."
  expect tab.is_visible("{slip} JavaScript is only a guess, so check the language above.")
  tab.click("Confirm JavaScript")
  expect tab.is_visible("{slip} That may be your bug.")
}
