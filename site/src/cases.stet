// Finds which case of a switch falls through to the next.
import ./language { Language }
import ./outline { Outline, Statement }

// A case, and the last statement that it runs before the next one, if it has any.
pub data Fall { case: Statement, ending: Statement? }

// The case just above the case `next`, if it falls through.
pub fn falling_into(outline: Outline, next: Statement, language: Language) -> Fall? {
  if next.first == 0 { return none }
  case = try outline.statements_around(next.first - 1).first_where(statement => {
    statement.is_case and outline.openers[statement.first] == outline.openers[next.first]
  })

  ending = ending_of(outline, case)
  if falls_through(outline, ending, language) { Fall { case, ending } } else { none }
}

fn falls_through(outline: Outline, ending: Statement?, language: Language) -> Bool {
  first = ending?.first else return language != :go
  match (language, outline.text(first)) {
    (:go, word) => word == "fallthrough"
    (:dart, _) | (_, "break" | "continue" | "return" | "throw") => false
    // In JavaScript it may be a function.
    (_, "goto") => outline.code.get(first + 1)?.kind != :word
    else => true
  }
}

// This looks inside braces that have no header, and past a spare semicolon or a line such
// as #endif.
fn ending_of(outline: Outline, case: Statement) -> Statement? {
  for at in reverse case.header_last + 1..=case.last {
    outermost = outline.statements_around(at).last_where(statement => {
      statement.first > case.first and outline.text(statement.first) != `{`
    })

    if outermost is some(found) and outline.text(found.first) is not ";" | "#" { return found }
  }

  none
}
