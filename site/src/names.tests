import ./language { Language }

fn named(use: Use, source: Str, language: Language) -> Text {
  found = mentions(Outline(tokens.scan(source, language)), source)
  found.filter(mention => mention.use == use).map(mention => mention.variable.name).join(" ")
}

test "a name after a type is declared" {
  expect named(:declares, "int a = f(x, y), b; char *c; struct Node *d; e = PI * r;", :c)
    == "a b c d"
  expect named(:declares, "final String[] a; Map<K, List<V>> b = m; if (p > q) r();", :java)
    == "a b"
  expect named(:declares, `class A extends B { A(Student s) {} int f(int n) {} }`, :java)
    == "A A s f n"
  expect named(:declares, "for (String s : all) return s;", :java) == "s"
  expect named(:declares, "#define MAX 5\ncin >> n;", :cpp) == "MAX"
}

test "a parameter's type isn't declared" {
  expect named(:declares, `void f(Student[] all, Node *next, Pen &pen) {}`, :cpp)
    == "f all next pen"
}

test "parameters and patterns are declared without a type" {
  expect named(:declares, `function f(a, b = z) {} g(c => c, (d, e) => x)`, :javascript)
    == "f a b c d e"
  expect named(:declares, `const [a, b] = f(x), c = 1; let { d } = y`, :javascript) == "a b c d"
  expect named(:declares, "func f(a int) \{\n b, c := g(x)\n}", :go) == "f a b c"
  expect named(:declares, `foreach ($all as $k => $v) {}`, :php) == "k v"
}

test "a name is assigned in many ways, but not by a comparison" {
  expect named(
    :assigns,
    "a = x; b += x; c++; --d; e[x] = x; f.x = x; this.g = x; x == x; x <= x;",
    :c,
  ) == "a b c d e f g"
  expect named(:assigns, `scanf("%d", &a); cin >> b >> c; gets(d); f(x & x);`, :cpp) == "a b c d"
  expect named(:assigns, "a.push(x); x.slice(x); b.Add(x)", :javascript) == "a b"
}

test "nothing is assigned in a string or a comment" {
  expect named(:assigns, `f("a = 1"); // b = 2`, :c) == ""
}

test "the names in a string's holes are read" {
  expect named(:reads, "`x $\{a + b} x`", :javascript) == "a b"
  expect named(:reads, `"x $a, {$b}"`, :php) == "a b"
  expect named(:reads, `$"x {a}" + "{x}"`, :csharp) == "a"
}

test "a CSS variable is one name, with its hyphens" {
  expect named(:declares, `:root { --main-color: red; color: var(--other) }`, :css)
    == "--main-color"
}

test "one language's keyword is another's name" {
  expect named(:declares, "Scanner in = f(); int val = a[i]; g(val, b, val[c]);", :java) == "in val"
  expect named(:declares, `void fun(int n) {}`, :c) == "fun n"
  expect named(:declares, `fun f() { val a = b }`, :kotlin) == "f a"
  expect named(:declares, `for i, n := range all {}`, :go) == "i n"
}
