import test_tabs { css }
import ./page_helpers {
  ask_about, ask_about_line, copied_text, open_example, open_question, open_with, tap,
}

with test_tabs

test "what's copied is the labeled excerpt that the preview shows" {
  tab = open_example()
  tap(tab, 18, "load")
  tab.click("Ask about this")
  tab.type("Your question", "Is load right?")
  tab.type("What you expected", "8")
  tab.type("What happened", "No idea")
  tab.click("Copy message")
  expected = """
    Is load right?
    Expected: 8
    Happened: No idea
    See `load` on line 18 (Java):
    ```
     1| public class Results \{
     2|   public static void main(String[] args) \{
      : ... 1 line
     4|     int[] units = \{3, 2, 3};
      : ... 2 lines
     7|     int load = 0;
      : ... 5 lines
    13|     for (int i = 0; i < 3; i++) \{
      : ... 1 line
    15|       load += units[i];
      : ... 2 lines
    18>     double gpa = points / load;
      : ... 8 lines
    ```
    """
  expect tab.copied() == expected
  expect tab.is_visible("Copied. Paste it into your chat.")
  expect tab.texts(css("aside h2")) == ["Your message shows 7 of 26 lines"]
  previewed = tab.texts(css("aside .bubble p, aside .excerpt-row")).map(row => row.replace(" ", ""))
  expect previewed == expected.lines().filter(row => row != "```").map(row => row.replace(" ", ""))
}

test "the spacing inside a string is sent as it is" {
  tab = open_with("""
    function draw() \{
        const art = `
         *
        ***
       *****`;
        console.log(art);
    }
    """)
  ask_about_line(tab, 6)
  tab.click("Copy message")
  expect tab.copied() == """
    See line 6 (JavaScript):
    ```
    1| function draw() \{
    2|   const art = `
    3|      *
    4|     ***
    5|    *****`;
    6>   console.log(art);
     : ... 1 line
    ```
    """
}

test "the heading quotes a selection of up to 48 characters, unless it has a backtick" {
  longest = "\"{"a".repeat(46)}\""
  (string, heading) = each(
    (longest, "See `{longest}` on line 1 (JavaScript):"),
    ("\"{"a".repeat(47)}\"", "See line 1 (JavaScript):"),
    ("`a`", "See line 1 (JavaScript):"),
  )
  tab = open_with("show({string});")
  tap(tab, 1, string)
  tab.click("Ask about this")
  expect copied_text(tab) == "{heading}\n```\n1> show({string});\n```"
}

test "a gap of over a thousand lines is counted with a comma, and the margins still line up" {
  set_time_limit(120s)
  tab = ask_about(1202, "let a = 1;\n{"\n".repeat(1200)}console.log(a);")
  expect copied_text(tab) == """
    See line 1202 (JavaScript):
    ```
       1| let a = 1;
        : ... 1,200 lines
    1202> console.log(a);
    ```
    """
}

test "the WhatsApp link carries the whole message" {
  tab = open_with("a = b & c + d % 2; // #1?")
  ask_about_line(tab, 1)
  sent = "See line 1 (JavaScript):\n```\n1> a = b & c + d % 2; // #1?\n```"
  expect tab.attribute("WhatsApp", "href") == "https://wa.me/?text={sent.percent_encode()}"
}

test "an example's question doesn't stay with someone's own code" {
  tab = open_example()
  tab.back()
  tab.type("Your code", "a;")
  tab.click("Select a part")
  ask_about_line(tab, 1)
  expect tab.value("Your question") == "" and tab.value("What happened") == ""
}

test "a phone shows the message under the question" {
  tab = open_with("x".repeat(200))
  tab.resize(320, 640)
  ask_about_line(tab, 1)
  expect tab.is_visible(css("main .bubble")) and not tab.overflows_horizontally(css("html"))
}

type RefusingCopier {}

RefusingCopier is Copier {
  fn write(self, _text: Str) -> Copier.write { :refused }
}

test "if the browser won't copy, the message is offered to copy by hand"
    with Copier = RefusingCopier {} {
  tab = open_with("a;")
  ask_about_line(tab, 1)
  tab.click("Copy message")
  expect not tab.is_visible("Copied. Paste it into your chat.")
  expect tab.value(css("textarea[readonly]")) == "See line 1 (JavaScript):\n```\n1> a;\n```"
}

test "a question of one's own outlasts a change to the code" {
  tab = open_with("a;")
  ask_about_line(tab, 1)
  tab.type("Your question", "Why?")
  tab.click(css("[role=tab]:first-child"))
  tab.type("Your code", "b = 1;\nb;")
  tab.click("Select a part")
  tab.click("Line 2")
  expect tab.texts(css("aside .bubble p")) == ["Why?", "See line 2 (JavaScript):"]
  expect tab.texts(css("aside .selected .margin")) == ["2>"]
}

test "there's a warning only when the excerpt has a fence in it" {
  warning = "These lines have ``` in them, so the chat won't show them as code."
  tab = open_with("a;\n// ```")
  ask_about_line(tab, 1)
  expect not tab.is_visible(warning)
  tab.click("Show line 2")
  tab.click(css("#keep-2"))
  expect tab.is_visible(warning)
  tab.click(css("#keep-2"))
  expect not tab.is_visible(warning)
}

test "rewording an example's question doesn't send its other words with someone's own code" {
  tab = open_question()
  tab.type("Your question", "Mine")
  tab.click(css("[role=tab]:first-child"))
  tab.type("Your code", "a;")
  tab.click("Select a part")
  tab.click("Line 1")
  expect tab.texts(css("aside .bubble p")) == ["Mine", "See line 1 (JavaScript):"]
}

test "trying an example doesn't lose one's own question" {
  tab = open_with("a;")
  ask_about_line(tab, 1)
  tab.type("Your question", "Mine")
  tab.click(css("[role=tab]:first-child"))
  tab.type("Your code", "")
  tab.click("A GPA that's too low")
  tab.click("Line 1")
  expect tab.texts(css("aside .bubble p")) == ["Mine", "See line 1 (Java):"]
}
