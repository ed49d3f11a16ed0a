fn groups(source: Str) -> List<Text> {
  code = tokens.scan(source, :c)
  pair_up(code).map(pair => "{source[code[pair.open].start..code[pair.close].end]}")
}

fn unpaired(source: Str) -> List<Text> {
  code = tokens.scan(source, :c)
  strays(code, pair_up(code)).map(at => "{code[at].text} {code[at].line}")
}

test "brackets pair up from the inside out" {
  expect groups(`f(a[0]) { g(")"); /* } */ }`) == ["[0]", "(a[0])", `(")")`, `{ g(")"); /* } */ }`]
}

test "a missing bracket spoils only its own block" {
  expect groups(`{ f(a; } g(b)`) == [`{ f(a; }`, "(b)"]
  expect groups(`f({ a); })`) == [`{ a); }`, `({ a); })`]
  expect unpaired("f(a[0)") == ["[ 1"]
}

test "the indents say which brace has no partner" {
  expect unpaired("a \{\n  b \{\n    c;\n  d;\n}") == [`{ 2`]
  expect unpaired("a \{\n  b\n    c;\n  }\n}") == ["} 4"]
}

test "the indents don't matter when the braces add up" {
  expect groups("a \{\n  b \{\n}\n    }") == ["\{\n}", "\{\n  b \{\n}\n    }"]
}

test "a brace that's left open takes the lines under it" {
  code = tokens.scan("a \{\n  b \{\n    c\n  d\n}", :c)
  expect code[group_ends(code, pair_up(code))[3]].text == "c"
}

type Step = open(Shape) | close | new_line(u8)

test "in balanced code, every bracket gets its own partner" (steps: List<Step>) {
  var source = "", waiting = List<(Shape, Int)>(), expected = List<Text>()
  for step in steps + List.filled(steps.size, Step.close) {
    match step {
      :open(shape) => {
        waiting.push((shape, source.size))
        source += shape.opener
      }
      :close => {
        (shape, start) = waiting.pop() else continue
        source += shape.closer
        expected.push(source[start..])
      }
      :new_line(indent) => source += "\n" + " ".repeat(indent % 5)
    }
  }

  expect groups(source) == expected

  // The claims about balanced code would say nothing if this were false. It's slow on long code.
  claim if steps.size <= 50 { is_balanced(tokens.scan(source, :c)) }
}
