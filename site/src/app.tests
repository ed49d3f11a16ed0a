import test_tabs { css, open_tab }
import ./page_helpers { copied_text, open_question, paste_over, tap }

with test_tabs

test "README.md's example gives the message that it shows" {
  tab = open_tab("/")
  paste_over(tab, """
    let total = 0;
    const prices = ["200", "500"];
    const shop = "Mama Put";
    for (const price of prices) \{
      total += price;
    }
    console.log(total);
    """)
  tab.click("Select a part")
  tap(tab, 7, "total")
  tab.click("Ask about this")
  tab.type("Your question", "Why is my total so big?")
  tab.type("What you expected", "700")
  tab.type("What happened", "0200500")
  expect copied_text(tab) == """
    Why is my total so big?
    Expected: 700
    Happened: 0200500
    See `total` on line 7 (JavaScript):
    ```
    1| let total = 0;
    2| const prices = ["200", "500"];
     : ... 1 line
    4| for (const price of prices) \{
    5|   total += price;
     : ... 1 line
    7> console.log(total);
    ```
    """
}

test "a wide screen shows a sample message until there's code, and then waits for a selection" {
  tab = open_tab("/")
  tab.resize(1280, 800)
  expect tab.is_visible(css("aside h2", text: "A message looks like this"))
  expect tab.texts(css("aside .bubble p")) == [
    "Why does my GPA lose its decimals?",
    "Expected: 4.125",
    "Happened: 4.0",
    "See line 18 (Java):",
  ]
  paste_over(tab, "let a = 1;")
  expect tab.texts(css("aside h2, aside p"))
    == ["Your message", "It will appear here once you select a part."]
}

test "the examples are offered only while there's no code to lose" {
  tab = open_tab("/")
  expect tab.is_visible("A GPA that's too low")
  tab.type("Your code", "a")
  expect not tab.is_visible("A GPA that's too low")
}

test "a link to a later step begins at the first, and typing doesn't leave it" {
  tab = open_tab("/?step=ask")
  tab.type("Your code", "a")
  expect tab.is_visible("Select a part")
}

test "random use doesn't break the page" {
  set_time_limit(120s)
  open_question().run_random_steps(80)
}
