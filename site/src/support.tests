// What a selection depends on, in general. The modules that support.stet calls have the tests of
// their own rules.
import ./code_helpers { check_reasons, gathered }
import ./language { Language }

test "headers and earlier assignments are gathered, and nothing else" {
  check_reasons("""
    class Shop \{           // header
      void run() \{         // header
        int price = 5;     // declares price
        int other = 2;
        print(price);
        price += 1;        // sets price
        print(«price», other);
        price = 9;
      }
    }
    """)
}

test "an assignment brings what it depends on, and the condition that it's under" {
  check_reasons("""
    int rate = 2;          // declares rate
    int unused = rate;
    boolean late = true;   // declares late
    int fee = 0;           // declares fee
    if (late)              // header
      fee = rate * 3;      // sets fee
    «print(fee);»
    """)
}

test "selecting the name that's assigned follows its new value" {
  check_reasons("""
    int a = 1;             // declares a
    int «b» = a;
    """)
}

test "a selection with no names uses those on its line" {
  check_reasons("""
    int a = 1;             // declares a
    print(a / «2»);
    """)
}

test "a write to another field, or to another object's, is left out" {
  check_reasons("""
    Form form = find();        // declares form
    form.title = "a";
    other.amount = 1;
    form.amount = 2;           // sets form
    form.onSubmit(() -> \{      // header
      «send(form.amount);»
    });
    """)
}

test "a question about a whole object brings the writes to all of its fields" {
  check_reasons("""
    s.name = "Ada";            // sets s
    s.marks.add(1);            // sets s
    «s.print();»
    """)
}

test "a name that a header assigns is followed" {
  check_reasons("""
    int late = read();         // declares late
    if (late = 1)              // header
      «warn();»
    """)
}

const scraps = `( ) [ ] { } , , ; : . = = := => -> * & < > a A _ this "" if else for when switch try catch var new list out ref`

test "lines can be gathered from any jumble of code" (picks: List<u8>, language: Language) {
  words = scraps.words().list().map(word => "{word} ") + ["\n", "\n  "]
  program = Program(picks.map(pick => words[pick % words.size]).join(""), language)
  for line in 1..=program.lines.size {
    expect gathered(program, line).all(other => 1 <= other <= program.lines.size and other != line)
  }
}

test "the rest of the selection's own statement is followed, but isn't shown" {
  check_reasons("""
    int b = 1;             // declares b
    «int a = 2 +»
      b;
    """)
}

test "a later function that a supporting line calls is shown with the headers around it" {
  check_reasons("""
    class Main \{                   // header
      void run() \{                 // header
        unused();
        if (rules.isLate())        // header
          «print(1);»
      }
    }
    class Rules \{                  // header
      void unused() \{ }
      boolean isLate() \{ }         // declares isLate
      boolean isLate(int day) \{ }  // declares isLate
    }
    """)
}

test "a call beside a selected name isn't followed" {
  check_reasons("print(«a», f(1));\nint f(int n) \{ }")
}
