// The string or comment that the code begins with.
fn first(code: Str, language: Language) -> Str? {
  found = try (comment(code, language) else string(code, language))
  code.first_bytes(found.size)
}

test "a comment ends where its language says" {
  expect first("// a (\nb", :java) == "// a ("
  expect first("// a \\\nb\nc", :c) == "// a \\\nb"
  expect first("// a \\\nb\nc", :java) == "// a \\"
  expect first("/*/ ( */ b", :c) == "/*/ ( */"
  expect first("/* /* */ ) */ b", :c) == "/* /* */"
  expect first("/* /* */ ) */ b", :kotlin) == "/* /* */ ) */"
  expect first("# ( ?> b", :php) == "# ( "
  expect first("<!-- :) --> b", :javascript) == "<!-- :) -->"
}

test "what's a comment in one language is code in another" {
  expect first("#include <stdio.h>", :c) is none
  expect first("#[Route]", :php) is none
  expect first("//example.com/a.png)", :css) is none
}

test "an escaped quote doesn't end a string" {
  expect first(`"a\")" + b`, :java) == `"a\")"`
  expect first(`"a\\") + "b"`, :java) == `"a\\"`
  expect first(`'\'')`, :c) == `'\''`
  expect first(`@"a"")\" + b`, :csharp) == `@"a"")\"`
}

test "a raw string has no escapes" {
  expect first(`R"x(a)")x" b`, :cpp) == `R"x(a)")x"`
  expect first(`r#"a")\"# b`, :rust) == `r#"a")\"#`
  expect first(`r'(\' b'`, :dart) == `r'(\'`
  expect first("`(\n\\` b`", :go) == "`(\n\\`"
}

test "a long string runs over lines" {
  long = "\"\"\"\n\")\n\"\"\""
  expect first("{long})", each(Language.java, :kotlin, :dart, :csharp)) == long
  expect first("'a\n)' b", :php) == "'a\n)'"
  expect first("<<<'END'\nENDS )\n  END;", :php) == "<<<'END'\nENDS )\n  END"
}

test "a string takes in the strings in its holes" {
  expect first("`a $\{f(`)`, \{b: '}'})} c` d", :javascript) == "`a $\{f(`)`, \{b: '}'})} c`"
  expect first(`"${f(")")}" b`, :kotlin) == `"${f(")")}"`
  expect first(`$"{{ {f(")")}" b`, :csharp) == `$"{{ {f(")")}"`
  expect first(`"{$row["("]}" b`, :php) == `"{$row["("]}"`
}

test "a string that's left open takes as little as it can" {
  expect string("\"a);\nb", :c) == Extent { size: 4, is_closed: false }
  expect string(`"a\`, :c) == Extent { size: 3, is_closed: false }
  expect first("`$\{a`);\nb", :javascript) == "`$\{a`"
}

test "holes that run over a line end nest four deep, and more are taken to be left open" {
  for (depth, is_closed) in [(4, true), (5, false)] {
    nest = `"${`.repeat(depth) + "\na" + `}"`.repeat(depth)
    expect (first(nest, :kotlin) == nest) == is_closed
  }
}

expect first("'a>(x: &'a str)", :rust) is none
expect first("'(')", :rust) == "'('"
expect first("“a :)”);", :java) == "“a :)”"
