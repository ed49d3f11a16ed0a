# Reviews

## 2027-01-08, of d882cc2

I drove the built page in Chromium, 360 pixels wide, and changed no code.

- **Gathering and selecting:** about 130 small programs in the eleven languages, with both styles of brace, forgotten semicolons, and text that looks like a string or a comment. All the bugs below came from these.
- **The proved rules and the last ticket:** 540 messages, from random runs of lines at six limits, with no ticks. Numbers, gaps, `>` marks, the limit and "Make room" were right in all of them. None lost a line that the page had before the ticket (46cc47a). I tried ticks by hand.
- **Saved work:** Undo, a reload, an edit after selecting, and two tabs.
- **Size:** nine inputs, of up to 3,000 lines or 500 KB. None panicked, and no tap took over a second. A clipboard paste of 3,000 lines opens in 2 s. Put in as a phone's keyboard does it, it takes about 40 s, but so it does in a bare text field.
- **Not tried:** a real phone, another browser, and WhatsApp.

### Bugs, worst first

In each, the language was the right one, and the limit was 12.

**1. In JavaScript, dividing a variable named `from` lets a comment's bracket into the selection.**
```js
const from = 200;
const to = 800;
const rate = (from / to) * 100; // step 1) share
console.log(rate);
```
- Do: tap `from` on line 3, twice.
- Right: `(from / to)`, since SPEC.md says that brackets in comments never affect a selection.
- Got: `(from / to) * 100; // step 1)`.
- With the comment `// percent`, there's no width for the brackets at all. Once JavaScript is confirmed, the page says of this correct code "The ( on line 3 seems to have no partner. That may be your bug." Selecting line 4 then sends lines 1, 3 and 4, without `const to = 800;`. With `start` in place of `from`, all is right.
- `const rate = from / to + fee / 2;` loses the lines of both `to` and `fee`, with no warning.
- The false warning also comes for `(stats.new / stats.all) * 100; // percent`, and for TypeScript's `(score! / n) * 100; // percent`.

**2. In a web page with a script, `calc(100% / 3)` lets a CSS comment's bracket into the selection.**
```html
<style>
.col { width: calc(100% / 3); /* 1) three columns */ }
</style>
<script>let a = 1;</script>
```
- Do: tap `calc`, twice.
- Right: `calc(100% / 3)`, by the same rule. README.md says that styles are read as JavaScript here, but this is a comment in both languages.
- Got: `calc(100% / 3); /* 1)`. With the comment `/* three columns */`, the second tap selects `calc(`, and the page says that the `(` has no partner.

**3. Some strings that run over a line end are read as code, brackets and all.**
```jsx
const box = (
  <input value={name} placeholder="Type:
    1) your name" />
);
```
- Do: tap `name` on line 2, three times.
- Right: the brackets of lines 1 to 4, and no warning. A JSX attribute's string may have several lines, as a long `className` often does.
- Got: a selection that ends at the `1)` in the string, and "The string on line 2 is never closed. That may be your bug."

The same goes for a Kotlin string whose hole has several lines:
```kotlin
fun main() {
  println("Total ${marks.sumOf {
    it * 2
  }} done :)")
}
```
- Do: tap `println`, twice.
- Right: the whole call. README.md says that a string is one piece, holes and all.
- Got: a selection that ends at the `:)`, and the same warning. Without the `:)`, it's just `println(`. Dart gives the false warning too.

**4. In C++, a second variable in a declaration is missed if its value is in brackets.**
```cpp
#include <iostream>
int main() {
  Student ada("Ada"), obi("Obi");
  std::cout << obi.name;
}
```
- Do: select line 4.
- Right: lines 2, 3 and 4, since line 3 declares `obi` and gives it its value.
- Got: lines 2 and 4, and "Nothing had to be cut."
- The same happens to `b` in `vector<int> a(3), b(5);`, and to `count` in `int sum{0}, count{0};`. Asking about `a` works.

**5. PHP's `foreach (…):` and `if (…):` aren't gathered as headers.**
```php
<?php
$marks = [30, 80];
foreach ($marks as $mark):
  echo "Mark: ";
  echo $mark;
endforeach;
```
- Do: select line 5.
- Right: lines 2, 3 and 5. Even if a block with no braces is out of scope, line 3 is the earlier line that assigns `$mark`.
- Got: line 5 alone, and "Nothing had to be cut."
- The second statement under `if ($age >= 18):` also comes alone. In a template, a line under `<?php else: ?>` comes without its `if`. README.md's limits name neither.

**6. In Kotlin, an import that ends in `*` is joined to the statement after it.**
```kotlin
import java.util.*
val rate = 5
fun fee(n: Int): Int {
  return n * rate
}
fun main() {
  println(fee(2))
}
```
- Do: select line 7.
- Right: lines 2 to 7, since a body brings the declarations of the outer variables that it uses. That's what comes with `import java.util.Scanner`.
- Got: lines 3 to 7, without `val rate = 5`.
- If `fun main() {` comes next, its block is selected from the import on, and the import and any blank line after it are sent as its header.

**7. Some constants are never gathered.**
- Do: in PHP, select `echo RATE * 2;` below `define('RATE', 5);`. In C, select `printf("%d", MID);` in a `main` below `enum Level { LOW, MID, HIGH };`.
- Right: the line that declares the constant comes, as it does for `const` and `#define`.
- Got: it doesn't, and "Nothing had to be cut."

**8. A C# method with `where T : class` isn't known as a function.**
```csharp
using System;
class A {
  static T Pick<T>(T x) where T : class
  {
    return x;
  }
  static void Main() {
    var s = "a";
    Console.WriteLine(Pick(s));
  }
}
```
- Do: select line 9.
- Right: lines 2 to 9, as with `where T : IComparable`.
- Got: lines 2, 7, 8 and 9, and "Nothing had to be cut."

### For the owner to decide

I saw each of these. They're gaps that README.md or a claim allows, or that the spec leaves open, and each could hurt a user.

1. **The same taps can lose a line that they kept before the last ticket.** In its case 2, select line 10, untick line 2, set the limit to 6, tick line 2 again, and set the limit to 5. The old page sent 2, 6, 7, 8 and 10. This one sends 3 to 8 and 10, so the line that was ticked is gone. Ticking line 1 at a limit of 6 loses it too. README.md says that such a tick only undoes the untick, but the ticket says "With the same selection, limit and ticks, I never lose a line that I get today." Should every tick be kept?
2. **Ticking a cut function can cut another one.** The ticket says that it "comes on top of the limit". It does come on top of the ordinary lines, but it takes the room of other bodies, as it did before. With the code below, select line 11 and set the limit to 6: `near` is whole and `far` is cut. Tick `far`, and `near` is cut, which the page says. Should `near` stay?
   ```js
   function near(n) {
     n = n + 1;
     return n;
   }
   function far(n) {
     n = n * 2;
     n = n * 3;
     return n;
   }
   const a = far(1);
   console.log(near(a));
   ```
3. **The space at the start of "Expected" and "Happened" is dropped.** If a pyramid of stars should begin `  *` and really begins `*`, the message shows two identical pyramids. Should that space be kept?
4. **A wrong guess still lets a comment's bracket count.** `$fee = max(5, # 1) adults`, with `7);` on the next line, is taken for JavaScript. So `5` widens to `(5, # 1)` until PHP is chosen.
5. **Code that's pasted with a chat's fence of three backticks around it is read as one string.** A Java program is then called JavaScript, nothing is gathered, and there's no warning. The page's own messages have such a fence, so classmates' code may too. Should it be ignored?
6. **A script that's pasted below its HTML page is read as HTML.** After a page with `<script src="app.js"></script>`, paste `let total = 0;`, `total += 5;` and `console.log(total);`. Selecting the last line sends it alone, with no warning.
7. **A closed tab's draft is lost if another tab changed later.** A new tab opens only the later one, and the first can't be had back.
8. **Unfamiliar calls that change a variable are missed,** and some are everyday Java. `Collections.addAll(names, "a");`, `names.removeIf(…);` and `Collections.shuffle(names);` are all left out of a question about `names`, and the page says "Nothing had to be cut."

### A gap in the checks

Nothing checks that a paste drops the selection and keeps your words, though the page does both. In a scratch copy I made `Draft.paste_code` keep the selection and wipe the words. `stet prove` and `stet test` both passed.
