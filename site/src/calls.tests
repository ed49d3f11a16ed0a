import ./program { Program }

// The functions that are used on the last line. A ~ stands for a line end.
fn used(source: Str, language: Language) -> Text {
  program = Program(source.replace("~", "\n"), language)
  program.calls
    .filter(call => program.outline.code[call.at].line == program.lines.size)
    .map(call => call.name)
    .join(" ")
}

test "a function is used by calling it or passing it" {
  (source, language) = each(
    (`function f() {}~g(f(1), h(2));`, Language.javascript),
    (`function f() {}~all.map(f);`, Language.javascript),
    (`function f() {}~button.onclick = f;`, Language.javascript),
    (`let f;~f = () => 1;~run(f);`, Language.javascript),
    (`class A { f() {} }~run(a.f.bind(a));`, Language.javascript),
    ("function f() \{}~show(`$\{f(1)}`);", Language.javascript),
    (`class f { constructor() {} }~a = new f;`, Language.javascript),
    (`class f<T> { f() {} }~f<A> a = new f<>();`, Language.java),
    (`class A { int f; int f() {} }~all.map(A::f);`, Language.java),
    (`Runnable f = () -> g();~f.run();`, Language.java),
    (`int f() {}~int f = f();`, Language.java),
    (`int f(int a) {}~qsort(all, 2, 4, &f);`, Language.c),
    (`class f { f(int a) {} };~f a(1), *b;`, Language.cpp),
    (`class A { T f<T>() {} }~a.f<int>();`, Language.csharp),
    (`func f() {}~go f()`, Language.go),
    (`func (a A) f() {}~run(a.f)`, Language.go),
    (`fun A.f(a: B) {}~a.f { g() }`, Language.kotlin),
    (`fun f() = 1~for (i in 0 until f()) g()`, Language.kotlin),
    (`function f($a) {}~usort($all, 'f');`, Language.php),
    (`impl A { fn f() {} }~A::f();`, Language.rust),
  )
  expect used(source, language) == "f"
}

test "a namesake isn't a use of a function, and neither is its definition" {
  (source, language) = each(
    (`function f() { }`, Language.javascript),
    (`function f() {}~show("f()", 'f'); // f()`, Language.javascript),
    (`function f() {}~show({ f: 1 }, order.f);`, Language.javascript),
    (`function f() {}~function g(f) { show(f); }`, Language.javascript),
    ("function f() \{}~function g(f) \{ show(`$\{f} f`); }", Language.javascript),
    (`int f(int a) {}~int f(int a);`, Language.c),
    (`int f() {}~void g() { int f = 0; f += 1; show(f); }`, Language.c),
    (`class A { int f; int f() {}~int g() { return f + this.f; } }`, Language.java),
    (`class A { int length() {} }~show(all.length);`, Language.java),
    (`class f { f() {} }~f[] all = new f[2]; show(f.count);`, Language.java),
    (`class f { f() {} };~void g(f a, f *b) { f *c; }`, Language.cpp),
    (`function f() {}~echo $f, $a->f, $_GET['f'];`, Language.php),
  )
  expect used(source, language) == ""
}

test "a constructor may call another" {
  parent = `class A { A() {} }~`
  expect used(parent + `class B extends A { B() {~super(); } }`, :java) == "A"
  expect used(parent + `class B extends A { B() {~this(1); } }`, :java) == "B"
  expect used(parent + `class B : A {~B() : base() {} }`, :csharp) == "A"
  expect used(
    `class A { function __construct() {} }~class B extends A { function f() {~parent::__construct(); } }`,
    :php,
  ) == "A"
}
