import ./language { Language }

// Each statement's header, after a > for each statement that it's in.
fn headers(source: Str, language: Language = :c) -> List<Text> {
  found = Outline(tokens.scan(source, language))
  found.statements.map(statement => {
    depth = found.statements_around(statement.first).size - 1
    ">".repeat(depth)
      + source[found.code[statement.first].start..found.code[statement.header_last].end]
  })
}

test "a block holds its statements" {
  expect headers(`int f() { for (a; b; c) { d; } e; } int g() { }`)
    == [`int f() {`, `>for (a; b; c) {`, ">>d;", ">e;", `int g() {`]
  expect headers("void f()\n\{\n  a;\n}") == ["void f()\n\{", ">a;"]
}

test "braces around data hold no statements" {
  expect headers(`int a[] = {{1}, {2}}; b;`) == [`int a[] = {{1}, {2}};`, "b;"]
  expect headers(`typedef struct { int a; } B; c;`) == [`typedef struct {`, ">int a;", "c;"]
}

test "a header that ends in an index still has a block" {
  expect headers(`if a[i] > a[j] { b() }`, language: :go) == [`if a[i] > a[j] {`, ">b()"]
  expect headers(`if (a) b = new int[1] {c};`) == ["if (a)", `>b = new int[1] {c};`]
}

test "a header without braces holds the next statement" {
  expect headers("if (a) [b, c] = d;") == ["if (a)", ">[b, c] = d;"]
  expect headers("for (;;)\n if (a) b;\n else c;\nd;")
    == ["for (;;)", ">if (a)", ">>b;", ">>else", ">>>c;", "d;"]
  expect headers("if (a);\nb;") == ["if (a);", "b;"]
}

test "a branch is in the branches before it" {
  expect headers(`if (a) {} else if (b) {} else {} c;`)
    == [`if (a) {`, `>else if (b) {`, `>>else {`, "c;"]
  expect headers(`do { a; } while (b); c;`) == [`do {`, ">a;", ">while (b);", "c;"]
}

test "a case holds what's before the next one" {
  expect headers(`switch (a) { case 1: b; c; default: d; }`)
    == [`switch (a) {`, ">case 1:", ">>b;", ">>c;", ">default:", ">>d;"]
}

test "a line ends a statement unless it plainly goes on" {
  expect headers("a = b +\n c\nd\n .e()\nf++\ng", language: :javascript)
    == ["a = b +\n c", "d\n .e()", "f++", "g"]
  expect headers("#include <a.h>\nint b;") == ["#include <a.h>", "int b;"]
  expect headers(`for i := 0; i < n; i++ { a() }`, language: :go)
    == [`for i := 0; i < n; i++ {`, ">a()"]
}

test "a value keeps its own branches, and no others" {
  expect headers("a = if (b) c\nelse d\ne", language: :kotlin) == ["a = if (b) c\nelse d", "e"]
  expect headers("if (a) b = if (c) 1 else 2\nelse d", language: :kotlin)
    == ["if (a)", ">b = if (c) 1 else 2", ">else", ">>d"]
}

test "a header says what its block is" {
  found = Outline(tokens.scan(`class A { struct B *f() { if (c) { d; } } }`, :cpp))
  expect found.statements.map(statement => statement.role)
    == [:container, :function, :control, :simple]
}
