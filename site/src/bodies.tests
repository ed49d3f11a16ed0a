// Which functions come with their bodies, in what order, and with which outer lines.
import test_tabs { css }
import ./code_helpers { check_reasons, gathered_for, support_of }
import ./language { Language }
import ./page_helpers { ask_about, averaging, big_and_small, copied_at, copied_lines, open_with }

test "a called function comes with its body, which is cut whole" with test_tabs {
  tab = ask_about(5, averaging)
  expect copied_lines(tab) == [1, 2, 3, 4, 5, 7, 8, 11, 12, 13]
  expect tab.texts(css(".choice small"))[4..]
    == ["selected", "declares average", "in average", "in average", "in average", "in average"]
  expect copied_at(tab, 8) == [1, 2, 3, 4, 5, 7]
}

test "a body's lines turn green" with test_tabs {
  tab = open_with(averaging)
  tab.click("Line 5")
  expect tab.texts(css(".line.supporting .line-number"))
    == ["1", "2", "3", "4", "7", "8", "11", "12", "13"]
  expect tab.texts(css(".key")) == ["Selected line 5", "9 supporting lines"]
}

const arranging = """
  #include <stdio.h>
  void swap(int x, int y) \{
    int t = x;
    x = y;
    y = t;
  }
  void arrange(int a[]) \{
    if (a[0] > a[1]) swap(a[0], a[1]);
  }
  int main() \{
    int marks[] = \{70, 45};
    arrange(marks);
    printf("%d", marks[0]);
  }
  """

test "a call may change what it's passed, and the functions that it calls come in turn"
    with test_tabs {
  tab = ask_about(13, arranging)
  expect copied_lines(tab) == [2, 3, 4, 5, 6, 7, 8, 9, 10, 11, 12, 13]
  expect copied_at(tab, 9) == [7, 8, 9, 10, 11, 12, 13]
  expect copied_at(tab, 5) == [7, 10, 11, 12, 13]
}

const scoring = """
  public class Main \{
    public static void main(String[] args) \{
      Student s = new Student();
      s.setScore(40);
      System.out.println(s.getScore());
    }
  }
  class Student \{
    int score;
    void setScore(int score) \{ score = score; }
    int getScore() \{ return score; }
    void greet() \{ System.out.println("Hi"); }
  }
  """

test "a method may change its object, and one that isn't called is left out" with test_tabs {
  expect copied_lines(ask_about(5, scoring)) == [1, 2, 3, 4, 5, 8, 9, 10, 11]
}

const recursing = """
  const fact = (n) => \{
    if (n == 0) return 0;
    const rest = fact(n - 1);
    return n * rest;
  };
  function unused() \{
    return 1;
  }
  console.log("unused()", fact(5));
  """

test "a function that calls itself comes once, and one that a string names doesn't come"
    with test_tabs {
  expect copied_lines(ask_about(9, recursing)) == [1, 2, 3, 4, 5, 9]
}

test "a selection in a function that calls itself brings the rest of it" with test_tabs {
  expect copied_lines(ask_about(4, recursing)) == [1, 2, 3, 4, 5]
}

test "once a function is cut, so is a more distant one that would fit" with test_tabs {
  tab = ask_about(11, big_and_small)
  expect copied_lines(tab) == [1, 2, 3, 4, 5, 6, 7, 8, 9, 10, 11]
  expect copied_at(tab, 7) == [1, 6, 9, 10, 11]
  expect tab.is_visible("Functions cut: big, small")
  expect copied_at(tab, 8) == [1, 2, 3, 4, 5, 6, 9, 10, 11]
  expect tab.is_visible("Function cut: small")
}

test "a function that's called comes with its body" {
  check_reasons(
    """
      int twice(int n)       // declares twice
      \{                      // declares twice
        return n * 2;        // in twice
      }                      // in twice
      int n = «twice(4)»;
      """,
    language: :c,
  )
}

test "a function comes with its body, even if it's assigned or its body is branches" {
  (header, language) = each(
    (`const f = (n) => {`, Language.javascript),
    (`$f = function ($n) {`, Language.php),
    (`f := func(n int) int {`, Language.go),
    (`auto f = [&](int n) -> int {`, Language.cpp),
    (`let f = move |n| {`, Language.rust),
    (`var f = (n) async {`, Language.dart),
    (`Rule f = delegate (int n) {`, Language.csharp),
    (`int f(int n) => n switch {`, Language.csharp),
    (`Rule f = n -> switch (n) {`, Language.java),
    (`fun f(n: Int) = when (n) {`, Language.kotlin),
  )
  function: List<Text> = [header, "g($a);", "};"]
  expect gathered_for("$f(1)", function, language) == function

  // What its body reads is no part of its value.
  expect not gathered_for("$f(1)", ["$a = 0;", "$a = 1;"] + function, language).has("$a = 1;")
}

test "a function with no braces comes with its body, from above or below" {
  (function, language) = each(
    ("const f = (n) =>\nn +\n1;", Language.javascript),
    ("int f(int n) =>\nn +\n1;", Language.csharp),
    ("fun f(n: Int) =\nn +\n1", Language.kotlin),
    ("val f = \{ n: Int ->\nn + 1\n}", Language.kotlin),
  )
  (source, line, header) =
    each(("{function}\nshow(f(1));", 4, 1), ("show(f(1));\n{function}", 1, 2))
  program = Program(source, language)
  found = support_of(program, line)
  expect found.ordinary == [header]
  expect found.bodies.map(body => body.lines) == [[header, header + 1, header + 2]]
}

test "a body brings its outer variables' declarations, but not their changes or sources" {
  check_reasons("""
    import java.util.Scanner;
    class Main \{                   // header
      static int base = 1;
      static int rate = base;      // declares rate
      static int n = 0;
      void run() \{                 // header
        rate = 2;
        «print(fee(1));»
      }
      int fee(int n) \{             // declares fee
        Scanner in = open();       // in fee

        /* Adults
           pay more. */
        return n * rate + cap();   // in fee
      }                            // in fee
    }
    class Rules \{                  // header
      int rate;
      int most;                    // declares most
      int cap() \{                  // declares cap
        return most + fee(0);      // in cap
      }                            // in cap
    }
    """)
}

test "a body's key or field isn't an outer variable of that name" {
  check_reasons(
    """
      const price = 1, a = 2;
      const total = 3;
      class Cart \{                           // header
        count = 0;                           // declares count
        sum(item) \{                          // declares sum
          return \{ total: item.price * this.count }; // in sum
        }                                    // in sum
      }
      «show(cart.sum(1));»
      """,
    language: :javascript,
  )
}

test "a PHP body brings the line that makes a global, and a field's" {
  check_reasons(
    """
      class Shop \{                 // header
        private $rate;             // declares $rate
        function fee() \{           // declares fee
          global $count;           // in fee
          $count += $this->rate;   // in fee
          return $other;           // in fee
        }                          // in fee
      }
      $count = 0;                  // declares $count
      $count = 1;
      «echo $shop->fee();»
      """,
    language: :php,
  )
}

test "functions are ranked by calls away, then by their nearest call, then by their place" {
  source = """
    function deepest() \{ }
    function below() \{
    }
    function deep() \{
      deepest(); far();
    }
    function far() \{
    }
    function above() \{
      deep();
    }
    let a = far() + above();
    for (;;) \{
      a += above();
      show(a, near());
      a += below();
    }
    function near() \{
      shallow();
    }
    function shallow() \{ }
    """
  program = Program(source, :javascript)
  found = support_of(program, 15)
  expect found.bodies.map(body => body.name)
    == ["near", "below", "above", "far", "shallow", "deep", "deepest"]
}

const function_scraps = `( ) ( ) { } { } f f f( f(a) a a, ; . : :: = => -> | || < > [ ] & * "f" function func fun fn class new this super do while else constructor init extends async val`

test "functions can be gathered from any jumble of them" (picks: List<u8>, language: Language) {
  words = function_scraps.words().list().map(word => "{word} ") + ["\n", "\n  "]
  jumble = picks.map(pick => words[pick % words.size]).join("")
  for source in [jumble, "function f() \{}\nclass A \{ void f() \{}\n{jumble}"] {
    program = Program(source, language)
    for line in 1..=program.lines.size {
      found = support_of(program, line)
      expect found.bodies.all(body => body.lines.all(other => found.reasons.has(other)))
      expect found.reasons.keys().all(other => 1 <= other <= program.lines.size and other != line)
    }
  }
}
