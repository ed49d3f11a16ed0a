import ./tokens

fn named(use: Use, source: Str, language: Language) -> Text {
  found = mentions(Outline(tokens.scan(source, language)), source, language)
  found.filter(mention => mention.use == use).map(mention => mention.variable.name).join(" ")
}

test "a name after a type is declared" {
  expect named(:declares, "int a = f(x, y), b; char *c; struct Node *d; e = PI * r;", :c)
    == "a b c d"
  expect named(:declares, "final String[] a; Map<K, List<V>> b = m; if (p > q) r();", :java)
    == "a b"
  expect named(:declares, `class A extends B { A(Student s) {} int f(int n) {} }`, :java)
    == "A A s f n"
  expect named(:declares, "for (String s : all) return s;", :java) == "s"
  expect named(:declares, "#define MAX 5\ncin >> n;", :cpp) == "MAX"
}

test "a parameter's type isn't declared" {
  expect named(:declares, `void f(Student[] all, Node *next, Pen &pen) {}`, :cpp)
    == "f all next pen"
}

test "parameters and patterns are declared without a type" {
  expect named(:declares, `function f(a, b = z) {} g(c => c, (d, e) => x)`, :javascript)
    == "f a b c d e"
  expect named(:declares, `const [a, b] = f(x), c = 1; let { d } = y`, :javascript) == "a b c d"
  expect named(:declares, "func f(a int) \{\n b, c := g(x)\n}", :go) == "f a b c"
  expect named(:declares, `foreach ($all as $k => $v) {}`, :php) == "k v"
}

test "a name is assigned in many ways, but not by a comparison" {
  expect named(
    :assigns,
    "a = x; b += x; c++; --d; e[x] = x; f.x = x; this.g = x; x == x; x <= x;",
    :cpp,
  ) == "a b c d e f g"
  expect named(:assigns, `scanf("%d", &a); cin >> b >> c; gets(d); f(x & x);`, :cpp) == "a b c d"
  expect named(:assigns, "a.push(x); x.slice(x); b.Add(x)", :javascript) == "a b"
}

test "a pattern's keys and default values aren't assigned" {
  expect named(:assigns, `({ a, x: b, c = x, ...d } = x); [e = x, ...f] = x`, :javascript)
    == "a b c d e f"
  expect named(:assigns, `Point { a, x: b } = x;`, :rust) == "a b"
}

test "a comma or a bracket before = doesn't always make a list of targets" {
  expect named(:assigns, "a = x, b = x; f(x, c = x); for (d = x, e = x;;) g[x][x] = x;", :c)
    == "a b c d e g"
  expect named(:assigns, `a[x, x] = 1; f(x, x) = 1; b = { [x] = 1, [x] = 2 };`, :cpp) == "a b"
  expect named(:assigns, `f(new Map<K, V>() { [x] = 1, [x] = 2 }, new { x, a = 1 });`, :csharp)
    == "a"
  expect named(:assigns, "list[x] = 1; tie[x] = 1;", :java) == "list tie"
  expect named(:assigns, `enum E { X, A = 1 }`, :c) == "A"
  expect named(:assigns, "let a: [T; N] = x; let b: &mut [T] = x;", :rust) == ""
}

test "a list of targets declares only if it says so" {
  source = "a, b, c := x, x, x\nvar d, e int = x, x\nfor i, j = x, x; x; k, l = x, x \{}"
  expect named(:declares, source, :go) == "a b c d e"
  expect named(:assigns, source, :go) == "i j k l"
  expect named(:declares, `x[x] { a, b := x }; x: c, d := x`, :go) == "a b c d"
  expect named(:declares, "var a, b, c = x, x, x", :go) == "a b c"
  expect named(:declares, "var a, b = x, c = x\nvar d, e = x, f;", :javascript) == "a b c d e f"
  expect named(:declares, "auto& [a, b] = x; tie(x, x) = x;", :cpp) == "a b"
  expect named(:declares, "(int a, var b) = x;", :csharp) == "a b"
  expect named(:declares, "val (a: Int, b: Int) = x", :kotlin) == "a b"
  expect named(:assigns, `function f({ size: n } = {}) {}`, :javascript) == ""
}

test "out and ref assign an argument, and declare it only with a type" {
  source = "F(out a, ref this.b, out int c, x, out var d, x, out string[] e);"
  expect named(:assigns, source, :csharp) == "a b"
  expect named(:declares, source, :csharp) == "c d e"
}

test "a variable may be named out or ref" {
  source = "Writer out = f(ref, x); ref = g(out); h(out - x, ref[x], out.x); out << x;"
  expect named(:declares, source, each(Language.csharp, Language.cpp)) == "out"
  expect named(:assigns, source, :csharp) == "ref"
  expect named(:assigns, "f(out to x, ref until 5)", :kotlin) == ""
}

test "nothing is assigned in a string or a comment" {
  expect named(:assigns, `f("a = 1"); // b = 2`, :c) == ""
}

test "the names in a string's holes are read" {
  expect named(:reads, "`x $\{a + b} x`", :javascript) == "a b"
  expect named(:reads, `"x $a, {$b}"`, :php) == "a b"
  expect named(:reads, `$"x {a}" + "{x}"`, :csharp) == "a"
}

test "a CSS variable is one name, with its hyphens" {
  expect named(:declares, `:root { --main-color: red; color: var(--other) }`, :css)
    == "--main-color"
}

test "one language's keyword is another's name" {
  expect named(:declares, "Scanner in = f(); int val = a[i]; g(val, b, val[c]);", :java) == "in val"
  expect named(:declares, `void fun(int n) {}`, :c) == "fun n"
  expect named(:declares, `fun f() { val a = b }`, :kotlin) == "f a"
  expect named(:declares, `for i, n := range all {}`, :go) == "i n"
}

test "a branch's arrow has no parameters, but a lambda in a branch does" {
  source = `switch (x) { case MAX -> f(a -> x); case Circle b -> x; default: x = c -> x; }`
  expect named(:declares, source, :java) == "a b c"
  expect named(:declares, `val a = when { x -> 1 }.let { b -> x }`, :kotlin) == "a b"
}

test "a name in a hole is read whatever is next to it" {
  expect named(:reads, `"₦$total $a$b $name’s"`, :kotlin) == "total a b name"
  expect named(:reads, "`$\{f(\{ x: a }, b)} $\{ok ? `$\{c}` : d}`", :javascript)
    == "f x a b ok c d"
}

expect named(:reads, `"{$this->total} $this->count"`, :php) == "this total this count"
expect named(:reads, `"{total:.2} {{x}}"`, :rust) == "total"

test "reading input into a name assigns it" {
  expect named(:assigns, `scanf("%s %s", a, b); fscanf(x, "%s", c);`, :c) == "a b c"
  expect named(:assigns, "getline(x, a); x.getline(b, 20);", :cpp) == "a b"
  expect named(:assigns, "x().read_line(&mut a); f(&mut b, x, x);", :rust) == "a b"
}

test "less common assignments count too" {
  expect named(:assigns, "a ||= 1; b &&= 1; c >>>= 1; ++this.d;", :javascript) == "a b c d"
  expect named(:assigns, "a!!.x = 1", :kotlin) == "a"
  expect named(:assigns, "a.at(0) = 1;", :cpp) == "a"
}

test "a star after a comma declares a pointer only in a declaration" {
  expect named(:declares, "for (int *a = x, *b = x; x; x++, *x = 0) f(x, *x, x);", :c) == "a b"
  expect named(:declares, `struct a { int b; } *c, *d;`, :c) == "a b c d"
  expect named(:declares, "f(x as a, &x, *x, 1); x = Math::PI * x;", :rust) == "a"
}

test "a variable's type isn't assigned" {
  expect named(:assigns, "const A: i32 = 1; let mut b: f64 = 2.0;", :rust) == ""
  expect named(:assigns, `val a: Int = 1; fun f(b: Int = 2) {}`, :kotlin) == ""
  expect named(:assigns, "let a: number = 1; switch (x) \{ case 1: b = 2; }", :javascript) == "b"
}
