import ./language { Language }
import ./program { Program }

// The names that a statement changes, in a program that defines `f`.
fn changed(statement: Str, language: Language = :java) -> Text {
  definition = match language {
    :go => "func f()"
    :kotlin => "fun f()"
    :php | :javascript => "function f()"
    :rust => "fn f()"
    else => "void f()"
  }

  Program("{definition} \{ }\n{statement}", language).mentions
    .filter(mention => mention.use == :assigns)
    .map(mention => mention.variable.name)
    .join(" ")
}

test "a lone call changes its whole arguments, and the variable before its dot" {
  expect changed(`f(a, x[0], x.size, x + 1, g(x), "x", this.b, c);`) == "a b c"
  expect changed("a.f(b); c[x].f(); this.d.f(); e.rows.f(); g(x).f(); this.f();") == "a b c d e"
  expect changed("if (x) f(a); else new f(b);") == "a b"
  expect changed("await f(list: a);", language: :dart) == "a"
  expect changed("$a->f($b); Shop::f($c);", language: :php) == "a b c"
  expect changed("go f(a)\nb.f()", language: :go) == "a b"
  expect changed("a.f(b)?; shop::f(c);", language: :rust) == "a b c"
}

test "a call is alone after a branch's arrow, but not after a lambda's" {
  expect changed(`switch (x) { case 1 -> f(a); } run(() -> f(x));`) == "a"
  expect changed("when (x) \{\n1 -> f(a)\nelse -> b.f()\n}", language: :kotlin) == "a b"
}

test "a call changes nothing if its result is used, or if the function isn't the program's own" {
  expect changed(`int a = f(x); return f(x); g(f(x)); g(x); x.g(x); f(x).g(); if (f(x)) { }`) == ""
}

test "a class and a function aren't variables" {
  expect changed("Shop.f(a); Rules.all.f();") == "a"
  expect changed("Shop Mine; Mine.f();") == "Mine"
  expect changed("f(f, a);", language: :javascript) == "a"
}
