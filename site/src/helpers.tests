// Steps that several files' page tests take.
import test_tabs { BrowserTab, css, open_tab }

pub fn open_example() -> BrowserTab {
  tab = open_tab("/")
  tab.click("A GPA that's too low")
  tab
}

pub fn open_with(code: Str) -> BrowserTab {
  tab = open_tab("/")
  tab.type("Your code", code)
  tab.click("Select a part")
  tab
}

pub fn tap(tab: BrowserTab, line: Int, text: Str) {
  tab.click(css("#line-{line} .token", text: text))
}

// The selected tokens, with a space between each two.
pub fn picked(tab: BrowserTab) -> Text { tab.texts(css(".picked .token")).join(" ") }
