import test_tabs { css }
import ./page_helpers { ask_about, ask_about_run, copied_at, copied_lines, open_with }

test "a bracket line has a bracket, and nothing else but commas, semicolons and space" {
  expect has_only_brackets(each(`{`, "};", "});", "],", "(", "\t } , [ ] ", "\u{a0}\u{a0}}"))
  expect not has_only_brackets(each(`} else {`, "} // end", "", "  ", ";", ",", ">", "}.", "(ọ)"))
}

test "bracket lines are found by their numbers" {
  expect find(["f()", `{`, "", "g();", "}"]).keys() == [2, 5]
}

const primes = """
  using System;
  class Program
  \{
      static bool IsPrime(int n)
      \{
          for (int i = 1; i < n; i++)
          \{
              if (n % i == 0)
              \{
                  return false;
              }
          }
          return true;
      }

      static void Main()
      \{
          int n = int.Parse(Console.ReadLine());
          Console.WriteLine(IsPrime(n));
      }
  }
  """

test "a function fits though its braces have their own lines, and Make room agrees" with test_tabs {
  tab = ask_about(19, primes)
  all: List<Int> = [2, 3, 4, 5, 6, 7, 8, 9, 10, 11, 12, 13, 14, 16, 17, 18, 19]
  expect tab.is_visible("At most 12 lines") and copied_lines(tab) == all
  expect tab.texts(css("aside h2")) == ["Your message shows 17 of 21 lines"]
  expect tab.is_visible("Nothing had to be cut.")
  expect copied_at(tab, 1) == [19]
  tab.click("Make room")
  expect tab.is_visible("At most 9 lines") and copied_lines(tab) == all
}

const totals = """
  #include <stdio.h>
  int rate = 5;
  int main()
  \{
      int total = 0;
      for (int i = 0; i < 3; i++)
      \{
          total = rate * i;
      }
      printf("%d", total);
  }
  """

test "a gathered bracket line leaves its room to other lines" with test_tabs {
  tab = ask_about(10, totals)
  expect copied_at(tab, 6) == [2, 3, 4, 5, 6, 7, 8, 10] and tab.is_visible("Nothing had to be cut.")
  expect copied_at(tab, 5) == [3, 4, 5, 6, 7, 8, 10]
  expect tab.is_visible("1 distant line was cut to fit.")
  expect copied_at(tab, 2) == [7, 8, 10] and tab.is_visible("5 distant lines were cut to fit.")
}

test "a ticked bracket line pushes nothing out" with test_tabs {
  tab = ask_about(10, totals)
  tab.type(css("#limit"), "6")
  for line in [9, 11] {
    tab.click("Show line {line}")
    tab.click(css("#keep-{line}"))
  }

  expect copied_lines(tab) == [2, 3, 4, 5, 6, 7, 8, 9, 10, 11]
  expect tab.is_visible("Nothing had to be cut.")
}

test "a selected bracket line takes no room, with a semicolon or without" with test_tabs {
  tab = open_with("""
    const prices = [
      200,
      500
    ];
    let total = 0;
    prices.forEach((p) => \{
      total += p;
    });
    console.log(total);
    """)
  ask_about_run(tab, 6, 9)
  expect copied_at(tab, 7) == [1, 2, 3, 4, 5, 6, 7, 8, 9]
}

test "a brace with a word or a comment beside it still counts" with test_tabs {
  tab = open_with("""
    let fee = 0;
    if (late) \{
      fee = 500;
    } else \{
      fee = 100;
    } // late fee
    console.log(fee);
    """)
  ask_about_run(tab, 2, 7)
  expect copied_at(tab, 6) == [2, 3, 4, 5, 6, 7]
  expect tab.is_visible("1 distant line was cut to fit.")
}

test "bracket lines don't make a message longer than the limit" with test_tabs {
  tab = open_with("void hello()\n\{\n    puts(\"Hi\");\n}")
  tab.type(css("#language"), "c")
  ask_about_run(tab, 1, 4)
  expect copied_at(tab, 2) == [1, 2, 3, 4] and tab.is_visible("Nothing had to be cut.")
  expect copied_at(tab, 1) == [1, 2, 3, 4]
  expect tab.is_visible("It's longer, since lines you chose always stay.")
}

test "the limit says what it doesn't count, and that fits a phone" with test_tabs {
  tab = ask_about(19, primes)
  tab.resize(360, 740)
  for limit in ["40", "8"] {
    tab.type(css("#limit"), limit)
    expect tab.is_visible(css(".limit p", text: "Lines of only brackets aren't counted."))
    for part in ["html", ".limit"] { expect not tab.overflows_horizontally(css(part)) }
  }
}

test "a function's closing brace is cut when a nearer line is" with test_tabs {
  tab = ask_about(4, """
    let rate = 5;
    let a = rate;
    let b = a;
    console.log(b, fee());
    function fee() \{
      b = 0;
      // to do
      // later
    }
    """)
  expect copied_at(tab, 5) == [2, 3, 4, 5, 6]
  expect tab.texts(css(".limit small")) == ["2 distant lines were cut to fit.", "Function cut: fee"]
  expect copied_at(tab, 6) == [1, 2, 3, 4, 5, 6, 9]
}
