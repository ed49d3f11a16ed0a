import test_tabs { css }
import ./page_helpers { ask_about_line, open_example, open_with, tap }

with test_tabs

test "what's copied is the labeled excerpt that the preview shows" {
  tab = open_example()
  tap(tab, 18, "load")
  tab.click("Ask about this")
  tab.type("Your question", "Is load right?")
  tab.type("What you expected", "8")
  tab.type("What happened", "No idea")
  tab.click("Copy message")
  expected = """
    Is load right?
    Expected: 8
    Happened: No idea
    See `load` on line 18 (Java):
    ```
     1| public class Results \{
     2|   public static void main(String[] args) \{
      : ... 1 line
     4|     int[] units = \{3, 2, 3};
      : ... 2 lines
     7|     int load = 0;
      : ... 5 lines
    13|     for (int i = 0; i < 3; i++) \{
      : ... 1 line
    15|       load += units[i];
      : ... 2 lines
    18>     double gpa = points / load;
      : ... 8 lines
    ```
    """
  expect tab.copied() == expected
  expect tab.is_visible("Copied. Paste it into your chat.")
  expect tab.texts(css("aside h2")) == ["Your message shows 7 of 26 lines"]
  previewed = tab.texts(css("aside .bubble p, aside .excerpt-row")).map(row => row.replace(" ", ""))
  expect previewed == expected.lines().filter(row => row != "```").map(row => row.replace(" ", ""))
}

test "the WhatsApp link carries the whole message" {
  tab = open_with("a = b & c + d % 2; // #1?")
  ask_about_line(tab, 1)
  sent = "See line 1 (JavaScript):\n```\n1> a = b & c + d % 2; // #1?\n```"
  expect tab.attribute("WhatsApp", "href") == "https://wa.me/?text={sent.percent_encode()}"
}

test "a phone shows the message under the question" {
  tab = open_with("x".repeat(200))
  tab.resize(320, 640)
  ask_about_line(tab, 1)
  expect tab.is_visible(css("main .bubble")) and not tab.overflows_horizontally(css("html"))
}

type RefusingCopier {}

RefusingCopier is Copier {
  fn write(self, _text: Str) -> Copier.write { :refused }
}

test "if the browser won't copy, the message is offered to copy by hand"
    with Copier = RefusingCopier {} {
  tab = open_with("a;")
  ask_about_line(tab, 1)
  tab.click("Copy message")
  expect not tab.is_visible("Copied. Paste it into your chat.")
  expect tab.value(css("textarea[readonly]")) == "See line 1 (JavaScript):\n```\n1> a;\n```"
}

test "there's a warning only when the excerpt has a fence in it" {
  warning = "These lines have ``` in them, so the chat won't show them as code."
  tab = open_with("a;\n// ```")
  ask_about_line(tab, 1)
  expect not tab.is_visible(warning)
  tab.click("Show line 2")
  tab.click(css("#keep-2"))
  expect tab.is_visible(warning)
  tab.click(css("#keep-2"))
  expect not tab.is_visible(warning)
}
