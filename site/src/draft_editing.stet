// Changing the code and its language.
part of draft

// A selection is a place in the old code, so it goes when the code changes.
pub fn Draft.set_code(edit self, code: Str) {
  claim @code == code and @wording == old @wording
  claim if code == old @code { identical(self, old self) } else { @has_no_selection() }

  if code == @code { return }
  @code = code
  if code.is_blank() { @language = none }
  @select(none)
}

// `lent` has the words that came with the old code, if that was an example.
pub fn Draft.replace_code(edit self, code: Str, lent: Wording) {
  require code != @code

  claim @code == code and @has_no_selection()
  claim if not code.is_blank() { @language == old @language }

  // None of an example's words go out with other code, and none of the writer's own are lost.
  claim keeps_only_own(old @wording, lent, @wording)

  if @wording.question == lent.question { @wording.question = "" }
  if @wording.expected == lent.expected { @wording.expected = "" }
  if @wording.happened == lent.happened { @wording.happened = "" }
  @set_code(code)
}

// Like `replace_code`, for a change that was pasted and not typed.
pub fn Draft.paste_code(edit self, code: Str, lent: Wording) {
  require code != @code

  claim @code == code and @has_no_selection()
  claim keeps_only_own(old @wording, lent, @wording)

  // A language is chosen for one program, so it goes when none of that program's lines is left.
  claim if pasting.is_all_replaced(old @code, code) { @language is none }
  claim @language is none or @language == old @language

  if pasting.replaces_most(@code, code) { @language = none }
  @replace_code(code, lent)
}

spec fn keeps_only_own(before: Wording, lent: Wording, after: Wording) -> Bool {
  keeps_if_own(before.question, lent.question, after.question)
    and keeps_if_own(before.expected, lent.expected, after.expected)
    and keeps_if_own(before.happened, lent.happened, after.happened)
}

spec fn keeps_if_own(before: Str, lent: Str, after: Str) -> Bool {
  if before == lent { after == "" } else { after == before }
}

// Puts in an example's code and words.
pub fn Draft.load(edit self, code: Str, wording: Wording) {
  claim @code == code and @language is none and @has_no_selection()

  // Its words never replace the writer's own, or mix with them.
  claim @wording == if old @wording == Wording {} { wording } else { old @wording }

  self = Draft {
    code,
    wording: if @wording == Wording {} { wording } else { @wording },
    added_functions: [],
    removed_functions: [],
  }
}

pub fn Draft.set_language(edit self, language: Language) {
  claim @language == language and @has_no_selection()
  claim @code == old @code and @wording == old @wording

  @language = language
  @select(none)
}

// The code is read as it was before, so the selection can stay.
pub fn Draft.confirm_language(edit self, program: Program) {
  claim identical(self, Draft { ..old self, language: program.language })

  @language = program.language
}

// What a warning about a bracket, a string or a comment ends with.
pub fn Draft.advice(self, program: Program) -> Text {
  // Code is blamed only in a language that its writer has chosen or confirmed.
  claim (result == "That may be your bug.") == (@language is not none)
  claim if @language is none {
    result.starts_with(program.language.label) and not result.contains("bug")
  }

  if @language is not none { return "That may be your bug." }
  "{program.language.label} is only a guess, so check the language above."
}

spec fn Draft.has_no_selection(self) -> Bool {
  @anchor is none
    and @rung == 0
    and @added.is_empty()
    and @removed.is_empty()
    and @added_functions.is_empty()
    and @removed_functions.is_empty()
}
