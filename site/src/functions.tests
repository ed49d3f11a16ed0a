import ./tokens

// Each function's name, or else a _, and its lines. A ~ stands for a line end.
fn listed(source: Str, language: Language) -> Text {
  outline = Outline(tokens.scan(source.replace("~", "\n"), language))
  find(outline, language)
    .map(function => {
      name = if function.name == "" { "_" } else { function.name[..] }
      "{name} {outline.code[function.first].line}-{outline.code[function.last].last_line}"
    })
    .join(", ")
}

// The ways to define a function `f` on three lines.
table definitions(language: Language) -> List<Text> {
  :c          => [`int f(int a) {~g(a);~}`, `static struct node *f(void)~{ g();~}`, `f() {~g();~}`]
  :cpp        => [
    `void Shop::f(int a) const {~g(a);~}`,
    `template <class T> T f(T a) {~return a;~}`,
    `auto f = [&](int a) -> int {~return a;~};`,
    `f::f(int a) : b(a), c{a} {~g();~}`,
  ]
  :csharp     => [
    `[Route("a")] public async Task<int> f<T>(T a) where T : new() {~g(a);~}`,
    `static int f(int a) =>~a +~1;`,
    `int f(int a) => a switch {~_ => 1~};`,
    `Func<int, int> f = a => {~return a;~};`,
    `Rule f = delegate (int a) {~g(a);~};`,
  ]
  :dart       => [
    `Future<void> f({int a = 1}) async {~g(a);~}`,
    `int f(int a) =>~a +~1;`,
    `var f = (a) {~g(a);~};`,
    `final f = (a) async {~g(a);~};`,
  ]
  :go         => [
    `func f(a func(int) int) (int, error) {~g(a)~}`,
    `func (s *Shop) f() interface{} {~g()~}`,
    `func f[T any](a T) func() int {~g(a)~}`,
    `f := func(a int) error {~g(a)~}`,
    `var f func(int) = func(a int) {~g(a)~}`,
  ]
  :java       => [
    `@Get("a") public static <T> Map<T, T> f(T a) throws A, B {~g(a);~}`,
    `Runnable f = () -> {~g();~};`,
    `Rule f = a ->~a +~1;`,
  ]
  :javascript => [
    `export async function* f(a = 1) {~g(a)~}`,
    `const f = async ({ a }) => {~g(a)~}`,
    `let f = a =>~a +~1;`,
    `var f = function other() {~g();~};`,
    `Shop.prototype.f = function () {~g()~}`,
    `const o = { a: 1, f() {~g()~}, b: 2~}`,
    `const o = {f: (a) => {~g(a)~},~}`,
    `export default { async f() {~g()~},~b: 2 }`,
    `const a = 1, f = () => ({~a~});`,
    `class A { static f(a) {~g(a)~}~}`,
    `run(function f() {~g()~},~1)`,
  ]
  :kotlin     => [
    `private fun <T> List<T>.f(a: (Int) -> Int): Int {~g(a)~}`,
    `fun f(a: Int) =~if (a > 1) a~else 1`,
    `fun f(a: Int) = when (a) {~1 -> { g() }~}`,
    `val f: (Int) -> Int = { a ->~a + 1~}`,
    `val f = fun(a: Int) {~g(a)~}`,
  ]
  :php        => [
    `public static function &f($a): ?int {~g($a);~}`,
    `class f { function __construct() {~g();~}~}`,
  ]
  :rust       => [
    `pub(crate) fn f<F: Fn(i32)>(a: F) -> impl Iterator<Item = i32> {~g(a)~}`,
    `let f = move |a, b| {~a + b~};`,
    `let f = ||~a +~1;`,
  ]
  :css        => []
}

test "a function is found with its name and its lines, however it's defined" {
  for language in Language.all {
    for source in definitions(language) {
      expect (source, listed("before();~{source}~after();", language)) == (source, "f 2-4")
    }
  }
}

test "a constructor goes by the name of its class" {
  expect listed(`class A extends B {~constructor() {}~delete(a) {}~loop() {}~}`, :javascript)
    == "A 2-2, delete 3-3, loop 4-4"
  expect listed(`class A(val a: Int) {~init {}~constructor() : this(1)~fun init() {}~}`, :kotlin)
    == "A 2-2, A 3-3, init 4-4"
  expect listed(`class A {~const A({this.a});~A.empty() : a = 0;~static var b = A();~}`, :dart)
    == "A 2-2, empty 3-3"
}

test "a callback, an operator and an accessor are functions with no name" {
  (source, language) = each(
    (`run(1, () => {~g()~}, 2)`, Language.javascript),
    (`const a = all.map(b =>~b +~1,~2)`, Language.javascript),
    (`run(onTap: () {~g();~});`, Language.dart),
    (`go func() map[int]int {~g()~}()`, Language.go),
    (`repeat(3) {~g()~}`, Language.kotlin),
    (`usort($all, fn($a) =>~$a +~1);`, Language.php),
    (`bool operator<(A a) {~g();~}`, Language.cpp),
    (`int Age { get {~return 1;~} }`, Language.csharp),
  )
  expect listed(source, language) == "_ 1-3"
}

test "calls, prototypes, branches and other blocks aren't functions" {
  (source, language) = each(
    (`int f(int a);~p = (struct point){ 1, 2 };~if (f(1)) {}`, Language.c),
    (`synchronized (a) {}~record P(int a) {}~switch (a) { case P(int b) -> {} }`, Language.java),
    (`foreach (var a in f(b)) {}~lock (a) {}~using (f()) {}`, Language.javascript),
    (`if a := 1; f(a) {}~select {}~type F func(int) int`, Language.go),
    (`match f(a) {~Some(b) => {}~Ok(c) => if c | d {}~}`, Language.rust),
    (`match a {~Some(b) => {}~}`, Language.javascript),
    (`object A {}~when (a) {~f(1) -> {}~}`, Language.kotlin),
    (`@media (min-width: 1em) { a:not(.b) {} }`, Language.css),
  )
  expect listed(source, language) == ""
}
