// Which lines below the selection are gathered.
import test_tabs
import ./code_helpers { check_reasons }
import ./language { Language }
import ./page_helpers { ask_about, copied_at, copied_lines }

test "a later change is gathered from every loop that holds the selection, and from no other" {
  check_reasons("""
    int n = 1;                   // declares n
    int step = 2;                // declares step
    while (ready()) \{            // header
      for (int i : all) \{        // header
        «print(n);»
        if (late)                // header
          n +=                   // sets n
            step;                // sets n
      }
      step++;                    // sets step
      other++;
    }
    while (n > 0) n--;
    """)
}

test "each kind of loop holds its own header" {
  (opener, closer, language) = each(
    (`for (; n < 9;) {`, "}", Language.c),
    (`outer: while (n) {`, "}", Language.java),
    (`foreach (var a in n) {`, "}", Language.csharp),
    (`for await (const a of n) {`, "}", Language.javascript),
    (`for n < 9 {`, "}", Language.go),
    (`loop { f(n);`, "}", Language.rust),
    (`let a = loop { f(n);`, "};", Language.rust),
    (`'outer: while n < 9 {`, "}", Language.rust),
    ("while (n < 9)", "", Language.c),
  )
  check_reasons("«{opener}»\nn += 1; // sets n\n{closer}\nn = 0;", language: language)
}

test "a loop that only a part of the selection is in doesn't hold it" {
  check_reasons("""
    «int n = 1;
    while (n < 9) \{»
      n++;
    }
    """)
}

test "a later line comes if it's outside the selection's function, with what it depends on" {
  check_reasons("""
    class Shop \{                 // header
      void run() \{               // header
        «print(total);»
        total = 0;
        onClick(() -> \{          // header
          total++;               // sets total
        });                      // header
      }
      int total() \{
        int total = 1;
      }
      void add(int n) \{          // header
        int fee = n;             // declares fee
        if (late)                // header
          total += fee;          // sets total
      }
      int total;                 // declares total
    }
    """)
}

test "all code outside functions counts as one function" {
  check_reasons(
    """
      let count = 0;               // declares count
      «show(count, button);»
      if (late) \{ count = 1; }
      class A \{ static b = count++; }
      button.onclick = () => \{ };
      all.forEach(n => count++);   // sets count
      """,
    language: :javascript,
  )
  check_reasons(`«a { color: var(--ink) }»` + "\n" + `:root { --ink: red }`, language: :css)
}

test "a function holds its own header" {
  header = each(`function f(a = size) {`, `const f = (a = size) => {`)
  check_reasons("«{header}»\nsize = 1;\n}\nlet size = 2; // declares size", language: :javascript)
}

const reversing = """
  #include <stdio.h>
  int main() \{
    int n = 123;
    int rev = 0;
    while (n > 0) \{
      rev = rev * 10 + n % 10;
      n = n % 10;
    }
    n = 0;
  }
  """

test "a change further down the loop is shown, and is cut by its distance" with test_tabs {
  tab = ask_about(6, reversing)
  expect copied_lines(tab) == [2, 3, 4, 5, 6, 7]
  expect copied_at(tab, 3) == [5, 6, 7]
  expect copied_at(tab, 2) == [5, 6]
}

test "a loop's header depends on the changes in its body" with test_tabs {
  expect copied_lines(ask_about(5, reversing)) == [2, 3, 5, 7]
}

test "a later function's change is shown, and a later one in the same function isn't"
    with test_tabs {
  code = """
    public class Bank \{
      static double balance = 5000;
      public static void main(String[] args) \{
        deposit();
        System.out.println(balance);
        balance = 0;
      }
      static void deposit() \{
        System.out.println("Thanks");
        balance =+ 200;
      }
    }
    """
  expect copied_lines(ask_about(5, code)) == [1, 2, 3, 5, 8, 10]
}
