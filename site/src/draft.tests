const scraps = `a b $c Ab 1 "$a" /**/ ( ) [ ] { } { } ; ; , . : = => -> < > * & ++ # ?> <?php if else for do while case default try catch class const int import`.words()
    .list()
    .map(word => "{word} ")
  + ["\n", "\n  "]

test "any jumble of code, tapped anywhere, gives a message with its selected lines" (
  picks: List<u32>,
  language: Language,
) {
  program = Program(picks.map(pick => scraps[pick % scraps.size]).join(""), language)
  for token in program.tokens {
    draft = Draft { anchor: :token(token.start), limit: 2 }
    for rung in ladder(program, draft.anchor) {
      lines = program.lines_of(rung.span)
      text = draft.compose(program, rung.span, support.gather(program, rung.span)).text()
      expect lines.has(token.line) and text.contains("{token.line}>")
    }
  }
}
