import ./code_helpers { named }

test "nothing is assigned in a string or a comment" {
  expect named(:assigns, `f("a = 1"); // b = 2`, :c) == ""
}

test "the names in a string's holes are read" {
  expect named(:reads, "`x $\{a + b} x`", :javascript) == "a b"
  expect named(:reads, `"x $a, {$b}"`, :php) == "a b"
  expect named(:reads, `$"x {a}" + "{x}"`, :csharp) == "a"
}

test "a CSS variable is one name, with its hyphens" {
  expect named(:declares, `:root { --main-color: red; color: var(--other) }`, :css)
    == "--main-color"
}

test "one language's keyword is another's name" {
  expect named(:declares, "Scanner in = f(); int val = a[i]; g(val, b, val[c]);", :java) == "in val"
  expect named(:declares, `void fun(int n) {}`, :c) == "fun n"
  expect named(:declares, `fun f() { val a = b }`, :kotlin) == "f a"
  expect named(:declares, `for i, n := range all {}`, :go) == "i n"
}

test "a name in a hole is read whatever is next to it" {
  expect named(:reads, `"₦$total $a$b $name’s"`, :kotlin) == "total a b name"
  expect named(:reads, "`$\{f(\{ x: a }, b)} $\{ok ? `$\{c}` : d}`", :javascript)
    == "f x a b ok c d"
}

expect named(:reads, `"{$this->total} $this->count"`, :php) == "this total this count"
expect named(:reads, `"{total:.2} {{x}}"`, :rust) == "total"
