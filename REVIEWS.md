# Reviews

Bugs 1, 2, 3 and 11 have since been fixed, and question 9 is answered: a field's name now brings its variable's lines. The other bugs are still open. For the other questions, the owner accepts what the page does. README.md's limits have them all.

## 2027-01-08, of d882cc2

I drove the built page in Chromium, 360 pixels wide, and changed no code.

- **Gathering and selecting:** about 130 small programs in the eleven languages, with both styles of brace, forgotten semicolons, and text that looks like a string or a comment. All the bugs below came from these.
- **The proved rules and the last ticket:** 540 messages, from random runs of lines at six limits, with no ticks. Numbers, gaps, `>` marks, the limit and "Make room" were right in all of them. None lost a line that the page had before the ticket (46cc47a). I tried ticks by hand.
- **Saved work:** Undo, a reload, an edit after selecting, and two tabs.
- **Size:** nine inputs, of up to 3,000 lines or 500 KB. None panicked, and no tap took over a second. A clipboard paste of 3,000 lines opens in 2 s. Put in as a phone's keyboard does it, it takes about 40 s, but so it does in a bare text field.
- **Not tried:** a real phone, another browser, and WhatsApp.

### Bugs, worst first

In each, the language was the right one, and the limit was 12.

**1. In JavaScript, dividing a variable named `from` lets a comment's bracket into the selection.**
```js
const from = 200;
const to = 800;
const rate = (from / to) * 100; // step 1) share
console.log(rate);
```
- Do: tap `from` on line 3, twice.
- Right: `(from / to)`, since SPEC.md says that brackets in comments never affect a selection.
- Got: `(from / to) * 100; // step 1)`.
- With the comment `// percent`, there's no width for the brackets at all. Once JavaScript is confirmed, the page says of this correct code "The ( on line 3 seems to have no partner. That may be your bug." Selecting line 4 then sends lines 1, 3 and 4, without `const to = 800;`. With `start` in place of `from`, all is right.
- `const rate = from / to + fee / 2;` loses the lines of both `to` and `fee`, with no warning.
- The false warning also comes for `(stats.new / stats.all) * 100; // percent`, and for TypeScript's `(score! / n) * 100; // percent`.

**2. In a web page with a script, `calc(100% / 3)` lets a CSS comment's bracket into the selection.**
```html
<style>
.col { width: calc(100% / 3); /* 1) three columns */ }
</style>
<script>let a = 1;</script>
```
- Do: tap `calc`, twice.
- Right: `calc(100% / 3)`, by the same rule. README.md says that styles are read as JavaScript here, but this is a comment in both languages.
- Got: `calc(100% / 3); /* 1)`. With the comment `/* three columns */`, the second tap selects `calc(`, and the page says that the `(` has no partner.

**3. Some strings that run over a line end are read as code, brackets and all.**
```jsx
const box = (
  <input value={name} placeholder="Type:
    1) your name" />
);
```
- Do: tap `name` on line 2, three times.
- Right: the brackets of lines 1 to 4, and no warning. A JSX attribute's string may have several lines, as a long `className` often does.
- Got: a selection that ends at the `1)` in the string, and "The string on line 2 is never closed. That may be your bug."

The same goes for a Kotlin string whose hole has several lines:
```kotlin
fun main() {
  println("Total ${marks.sumOf {
    it * 2
  }} done :)")
}
```
- Do: tap `println`, twice.
- Right: the whole call. README.md says that a string is one piece, holes and all.
- Got: a selection that ends at the `:)`, and the same warning. Without the `:)`, it's just `println(`. Dart gives the false warning too.

**4. In C++, a second variable in a declaration is missed if its value is in brackets.**
```cpp
#include <iostream>
int main() {
  Student ada("Ada"), obi("Obi");
  std::cout << obi.name;
}
```
- Do: select line 4.
- Right: lines 2, 3 and 4, since line 3 declares `obi` and gives it its value.
- Got: lines 2 and 4, and "Nothing had to be cut."
- The same happens to `b` in `vector<int> a(3), b(5);`, and to `count` in `int sum{0}, count{0};`. Asking about `a` works.

**5. PHP's `foreach (…):` and `if (…):` aren't gathered as headers.**
```php
<?php
$marks = [30, 80];
foreach ($marks as $mark):
  echo "Mark: ";
  echo $mark;
endforeach;
```
- Do: select line 5.
- Right: lines 2, 3 and 5. Even if a block with no braces is out of scope, line 3 is the earlier line that assigns `$mark`.
- Got: line 5 alone, and "Nothing had to be cut."
- The second statement under `if ($age >= 18):` also comes alone. In a template, a line under `<?php else: ?>` comes without its `if`. README.md's limits name neither.

**6. In Kotlin, an import that ends in `*` is joined to the statement after it.**
```kotlin
import java.util.*
val rate = 5
fun fee(n: Int): Int {
  return n * rate
}
fun main() {
  println(fee(2))
}
```
- Do: select line 7.
- Right: lines 2 to 7, since a body brings the declarations of the outer variables that it uses. That's what comes with `import java.util.Scanner`.
- Got: lines 3 to 7, without `val rate = 5`.
- If `fun main() {` comes next, its block is selected from the import on, and the import and any blank line after it are sent as its header.

**7. Some constants are never gathered.**
- Do: in PHP, select `echo RATE * 2;` below `define('RATE', 5);`. In C, select `printf("%d", MID);` in a `main` below `enum Level { LOW, MID, HIGH };`.
- Right: the line that declares the constant comes, as it does for `const` and `#define`.
- Got: it doesn't, and "Nothing had to be cut."

**8. A C# method with `where T : class` isn't known as a function.**
```csharp
using System;
class A {
  static T Pick<T>(T x) where T : class
  {
    return x;
  }
  static void Main() {
    var s = "a";
    Console.WriteLine(Pick(s));
  }
}
```
- Do: select line 9.
- Right: lines 2 to 9, as with `where T : IComparable`.
- Got: lines 2, 7, 8 and 9, and "Nothing had to be cut."

### For the owner to decide

I saw each of these. They're gaps that README.md or a claim allows, or that the spec leaves open, and each could hurt a user.

1. **The same taps can lose a line that they kept before the last ticket.** In its case 2, select line 10, untick line 2, set the limit to 6, tick line 2 again, and set the limit to 5. The old page sent 2, 6, 7, 8 and 10. This one sends 3 to 8 and 10, so the line that was ticked is gone. Ticking line 1 at a limit of 6 loses it too. README.md says that such a tick only undoes the untick, but the ticket says "With the same selection, limit and ticks, I never lose a line that I get today." Should every tick be kept?
2. **Ticking a cut function can cut another one.** The ticket says that it "comes on top of the limit". It does come on top of the ordinary lines, but it takes the room of other bodies, as it did before. With the code below, select line 11 and set the limit to 6: `near` is whole and `far` is cut. Tick `far`, and `near` is cut, which the page says. Should `near` stay?
   ```js
   function near(n) {
     n = n + 1;
     return n;
   }
   function far(n) {
     n = n * 2;
     n = n * 3;
     return n;
   }
   const a = far(1);
   console.log(near(a));
   ```
3. **The space at the start of "Expected" and "Happened" is dropped.** If a pyramid of stars should begin `  *` and really begins `*`, the message shows two identical pyramids. Should that space be kept?
4. **A wrong guess still lets a comment's bracket count.** `$fee = max(5, # 1) adults`, with `7);` on the next line, is taken for JavaScript. So `5` widens to `(5, # 1)` until PHP is chosen.
5. **Code that's pasted with a chat's fence of three backticks around it is read as one string.** A Java program is then called JavaScript, nothing is gathered, and there's no warning. The page's own messages have such a fence, so classmates' code may too. Should it be ignored?
6. **A script that's pasted below its HTML page is read as HTML.** After a page with `<script src="app.js"></script>`, paste `let total = 0;`, `total += 5;` and `console.log(total);`. Selecting the last line sends it alone, with no warning.
7. **A closed tab's draft is lost if another tab changed later.** A new tab opens only the later one, and the first can't be had back.
8. **Unfamiliar calls that change a variable are missed,** and some are everyday Java. `Collections.addAll(names, "a");`, `names.removeIf(…);` and `Collections.shuffle(names);` are all left out of a question about `names`, and the page says "Nothing had to be cut."

### A gap in the checks

Nothing checks that a paste drops the selection and keeps your words, though the page does both. In a scratch copy I made `Draft.paste_code` keep the selection and wipe the words. `stet prove` and `stet test` both passed.

## 2027-01-08, a second look, of 11fc657

The code is the same as above, so bugs 1 to 8 are still open, and the numbers here go on from those. I drove the built page in Chromium, 360 pixels wide, and changed no code.

- **Other ways to declare and assign:** about 200 small programs, with initializer lists, pointers, fields, superglobals and wrapped headers. All the bugs below came from these.
- **Real code:** 595 files and samples from Go's, Java's and C++'s libraries, C headers and Rust by Example, with a few scripts and style sheets. None panicked. One got a warning, for a `)` that's in both branches of an `#if`.
- **Broken code:** 2,900 programs with pieces cut out or put in at random, which gave 11,600 messages. None panicked, and each message had the right numbers, text and gaps.
- **Ticks:** 1,750 random ticks, unticks, limits and taps of "Make room", on 70 selections. Each tick took effect, the boxes always matched the message, and the selected lines stayed.
- **The rest of the page:** the copied text against the WhatsApp link, Back and Forward, undoing in the code field, dark mode, and storage that's blocked or full. All were right.
- **Not tried:** a real phone, another browser, WhatsApp, and a draft that an older version saved.

### Bugs, worst first

In each, the right language was chosen, the limit was 12, and the page said "Nothing had to be cut."

**9. A C++ constructor's initializer list isn't gathered for the field that it sets.**
```cpp
#include <iostream>
class Account {
  int balance;
public:
  Account(int start) : balance(0) {}
  void show() {
    std::cout << balance;
  }
};
```
- Do: select line 7.
- Right: line 5 comes, as it does when it's written `{ balance = 0; }`. It's the only line that gives `balance` a value, and it has the student's mistake.
- Got: lines 2, 3, 6 and 7, so classmates will say that `balance` is never set.

**10. PHP's `$_SESSION` is taken for a local of any function that writes to it.**
```php
<?php
$_SESSION['user'] = "Ada";
function greet() {
  $_SESSION['seen'] = true;
  echo $_SESSION['user'];
}
```
- Do: select line 5.
- Right: lines 2 to 5, since line 2 plainly assigns what's printed. Without line 4, it does come.
- Got: lines 3 to 5.
- It fails the other way too. If `function add($id)` has `$_SESSION['cart'][] = $id;`, and `add(7);` follows, then a `print_r($_SESSION['cart']);` below is sent alone. README.md says that a function changes an outer variable only through `global` or `use`, but PHP needs neither for this one.

**11. In a PHP file that begins with text, a string's bracket gets into the selection.**
```php
Hello (it's due):
<?php
echo 'Step 1) pay';
```
- Do: tap `Step`.
- Right: the whole string, and no warning, as when line 1 is in `<p>…</p>`. README.md says that all outside `<?php … ?>` is one piece, and SPEC.md that a bracket in a string never affects a selection.
- Got: the word alone. The next tap selects from the `(` on line 1 to the `1)` in the string. The page says "The string on line 3 is never closed. That may be your bug."
- The false warning also comes with the `<p>`, if a byte order mark is before it.

**12. A C++ constructor loses its body if its initializer has braces.**
```cpp
#include <iostream>
class Pupil {
public:
  Pupil(int a) : age{a}
  {
    std::cout << "Welcome";
  }
  int age;
};
int main() {
  Pupil ada(5);
}
```
- Do: select line 11.
- Right: lines 2 to 8, 10 and 11, as with `age(a)`.
- Got: lines 2, 3, 4, 8, 10 and 11. The constructor is ticked as whole, and listed as "Pupil lines 3-4".

**13. Some everyday C++ declarations aren't gathered.**
```cpp
#include <iostream>
int main() {
  int n = 3;
  std::vector<Student*> all(n);
  std::cout << all.size();
}
```
- Do: select line 5.
- Right: lines 2 to 5, as with `std::vector<Student>`.
- Got: lines 2 and 5.
- The same happens to `queue<Node*> q;`, `array<int, 3> marks{40, 55, 70};` and `bitset<8> bits(n);`.
- It also happens to a linked list's `Node* head;`, if that's the first field after `private:`. As the second field, it's gathered.

**14. An assignment to an element is missed if it's reached through brackets or a call.**
```c
#include <stdio.h>
int main() {
  int marks[3];
  for (int i = 0; i < 3; i++) {
    *(marks + i) = i * 10;
  }
  printf("%d", marks[1]);
}
```
- Do: select line 7.
- Right: lines 2 to 5, and 7, as with `marks[i] = …`. The line has the name and an `=`, so it's neither an alias nor a call with nothing to say that it writes.
- Got: lines 2, 3 and 7, as if the array were never filled.
- These are missed too: C's `(p + 1)->age = 3;`, C++'s `v.back() = 5;`, Java's `((Dog) o).age = 3;`, JavaScript's `pupils.find((p) => p.id === 1).score = 90;`, and Rust's usual word count, `*counts.entry(w).or_insert(0) += 1;`.

**15. A function isn't known if its `where` begins a line,** which is how rustfmt lays it out.
```rust
fn show<T>(n: T)
where
    T: std::fmt::Debug,
{
    println!("{:?}", n);
}
fn main() {
    show(1);
}
```
- Do: select line 8.
- Right: lines 1 to 8. With its header on one line, the function comes whole.
- Got: lines 7 and 8. Selecting line 5 gives 3 to 5, without the `fn` that it's in.
- In C#, a method with `where T : IComparable` on its own line is missed too, though on the header's line that works (bug 8).
- Nor are these known as functions: a Java interface's `default int fee(int n) {`, and C's `struct record make(int n) {`. With `static`, and with `struct pupil`, they are.

**16. A TypeScript field that has a type isn't gathered.**
```ts
class Cart {
  total: number = 0;
  show() {
    console.log(this.total);
  }
}
```
- Do: select line 4, as JavaScript.
- Right: lines 1 to 4, as with `total = 0;`. README.md's limits name only TypeScript's arrows with a return type.
- Got: lines 1, 3 and 4. The same goes for `private items: string[] = [];`.

**17. Four smaller misses.**
- In Go, with `rate = 5` and then `total int` on their own lines in a `var ( … )`, a question about `total` lacks its declaration. `var total int` is gathered.
- In a Flutter `children: [ … ]`, select a `Text('Well done'),` that's on the line under `if (passed)`. The `if` is its header, but is hidden in a gap, so the text seems always to be shown.
- After `var $a = $("#a"), $b = null;` in JavaScript, a function's `$b = $("#b");` isn't gathered for a `console.log($b);` below it, though it assigns that variable.
- A `total += 5;` that's indented with an em space (U+2003), which JavaScript allows, isn't gathered for `total`. With a no-break space it is.

Bug 3 also happens in C#, when the hole of a `$"…"` runs over a line end.

### For the owner to decide

9. **Tapping a field's name gathers none of its assignments.** With the code below, tap `score` on line 4, and that line is sent alone. A second tap selects `student.score`. README.md accepts this gap "when you ask about the bare `count`", but here the code isn't bare, and it's the word that a student would tap. Should `score` bring lines 1 to 3?
   ```js
   const student = {};
   student.score = "50";
   student.score += 5;
   console.log(student.score);
   ```
10. **A Go method never sees another method's change to a field.** Select `fmt.Println(a.balance)` in `func (a *Account) Show()`. The `a.balance = n` of `func (a *Account) Deposit(n int)` is left out, and so is the field's declaration. With Java's `this` or Rust's `self`, the change comes. Is a receiver an alias, which README.md accepts missing?
11. **A stray semicolon hides its own line.** Put `if (age >= 18);` on one line, `{` on the next, and select the `System.out.println("Adult");` inside. The `if` and `age` are left out, so the message hides the mistake. So is a `for (…);`. Strictly neither is a header, but it's a beginner's usual slip, and the `if` does come when the `{` is on its line. Should it come here too?
12. **A `break` that decides a value isn't gathered.** In a loop with `if (n < 0) break;` and then `sum += n;`, a question about `sum` hides the `break` in a gap, so every number seems to be added. Should it come?
13. **Undo can wipe a newer question.** Tap "New question", open an example, and type a question while "Cleared." still shows. Undo then brings back the old draft, and the new words are gone. Pasting new code takes the Undo away, but opening an example doesn't.
