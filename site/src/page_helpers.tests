// Programs and steps that several files' page tests share.
import test_tabs { BrowserTab, css, open_tab }

// It has so few clues that it's taken for JavaScript.
pub const short_php = """
  function fee($age) \{
    # 1) adults pay more
    return $age * 2;
  }
  """

pub const labeled_loop = """
  int total = 0;
  outer:
  for (int i = 0; i < 3; i++)
    total += i;
  System.out.println(total);
  """

pub const averaging = """
  public class Main \{
    public static void main(String[] args) \{
      int[] scores = \{70, 45, 62};
      double avg = average(scores);
      System.out.println(avg);
    }
    static double average(int[] xs) \{
      int sum = 0;

      // add them up
      for (int x : xs) sum += x;
      return sum / xs.length;
    }
  }
  """

pub const big_and_small = """
  function big(x) \{
    x = x + 1;
    x = x * 2;
    return x;
  }
  function small(y) \{
    return y - 1;
  }
  const a = small(1);
  const b = big(2);
  console.log(a + b);
  """

pub fn open_example() -> BrowserTab {
  tab = open_tab("/")
  tab.click("A GPA that's too low")
  tab
}

pub fn open_with(code: Str) -> BrowserTab {
  tab = open_tab("/")
  tab.type("Your code", code)
  tab.click("Select a part")
  tab
}

pub fn open_as(language: Str, code: Str) -> BrowserTab {
  tab = open_with(code)
  confirm = "Confirm {language}"
  if tab.is_visible(confirm) { tab.click(confirm) } else { tab.type("Language", language) }
  tab
}

pub fn paste_over(tab: BrowserTab, code: Str) {
  tab.press_in("Your code", "ctrl+a")
  tab.paste("Your code", code)
  expect tab.value("Your code") == code
}

pub fn tap(tab: BrowserTab, line: Int, text: Str) {
  tab.click(css("#line-{line} .token", text: text))
}

// The selected tokens, with a space between each two.
pub fn picked(tab: BrowserTab) -> Text { tab.texts(css(".picked .token")).join(" ") }

pub fn picked_after(taps: Int, tab: BrowserTab, line: Int, word: Str) -> Text {
  for _ in 0..taps { tap(tab, line, word) }
  picked(tab)
}

pub fn warnings(tab: BrowserTab) -> List<Text> { tab.texts(css(".alert")) }

// The first example, at the last step, with the word `load` of line 18 selected.
pub fn open_question() -> BrowserTab {
  tab = open_example()
  tap(tab, 18, "load")
  tab.click("Ask about this")
  tab
}

// Copies the message, and returns it.
pub fn copied_text(tab: BrowserTab) -> Text {
  tab.click("Copy message")
  tab.copied() else panic("nothing was copied")
}

// Copies the message, and returns the numbers of its lines.
pub fn copied_lines(tab: BrowserTab) -> List<Int> {
  copied_text(tab).lines().filter_map(row => row.cut_in(ascii_set("|>")).0.trim().to_int())
}

// Selects a run of lines by tapping their numbers, and goes on to the Ask step.
pub fn ask_about_run(tab: BrowserTab, first: Int, last: Int) {
  tab.click("Line {first}")
  if last != first { tab.click("Line {last}") }
  tab.click("Ask about this")
}

pub fn ask_about_line(tab: BrowserTab, line: Int) { ask_about_run(tab, line, line) }

// Opens the page with this code, and asks about one of its lines.
pub fn ask_about(line: Int, code: Str) -> BrowserTab {
  tab = open_with(code)
  ask_about_line(tab, line)
  tab
}

pub fn copied_at(tab: BrowserTab, limit: Int) -> List<Int> {
  tab.type(css("#limit"), "{limit}")
  copied_lines(tab)
}
