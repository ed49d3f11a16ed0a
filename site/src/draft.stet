// A question as it's being written, and the message that it gives. Its parts have the ways to
// change it. Each method that takes a Program expects the one that was read from the draft's own
// code.
import json { Json }
import ./bodies { Body }
import ./bracket_lines
import ./fitting { BodyWishes, Fate, Wishes }
import ./language { Language }
import ./message { Message, Wording }
import ./pasting
import ./program { Lines, Program }
import ./selection { Rung, Span }
import ./support { Support }

part draft_editing, draft_proofs, draft_taps, draft_ticks

pub const min_limit = 1
pub const max_limit = 40

// What was tapped to begin the selection.
pub type Anchor = token(start: Int) | lines(Lines)
Anchor is Json

pub data Draft {
  code: Text = "",
  // It's none while the language is left to be guessed.
  language: Language? = none,
  anchor: Anchor? = none,
  // How many times the selection has been widened.
  rung: Int = 0,
  wording: Wording = Wording {},
  // The most lines of code that the excerpt should have, not counting bracket lines.
  limit: Int = 12,
  // The numbers of the lines that were put in or taken out by hand.
  added: List<Int> = [],
  removed: List<Int> = [],
  // The same for whole functions, by the positions of their first tokens.
  added_functions: List<Int> = [],
  removed_functions: List<Int> = [],
}

Draft is Json

// Which lines are in the message, and why.
pub fn Draft.fates(self, program: Program, selected: Lines, found: Support) -> List<Fate> {
  wishes = @wishes(selected, found.ordinary)
  fitting.fit(program.lines.size, wishes, @body_wishes(found.bodies), program.bracket_lines)
}

fn Draft.wishes(self, selected: Lines, ordinary: [Int]) -> Wishes {
  claim result.selected == selected and result.added == @added and result.limit == @limit
  claim every line: Int {
    result.supporting.has(line) == (ordinary.has(line) and not @removed.has(line))
  }

  supporting = ordinary.filter(line => not @removed.has(line))
  Wishes { selected, added: @added, supporting, limit: @limit }
}

fn Draft.body_wishes(self, all: [Body]) -> BodyWishes {
  claim result.shares.size == all.size and every k in 0..all.size {
    every line: Int { result.shares[k].has(line) == @wants(all[k], line) }
  }

  claim every line: Int { result.pinned.has(line) == @is_pinned(all, line) }

  BodyWishes {
    shares: all.map(body => @share(body)),
    pinned: all.filter(body => @added_functions.has(body.first)).flat_map(body => @share(body)),
  }
}

// The lines of a function that haven't been unticked.
fn Draft.share(self, body: Body) -> List<Int> {
  claim every line: Int { result.has(line) == @wants(body, line) }

  if @removed_functions.has(body.first) { return [] }
  body.lines.filter(line => not @removed.has(line))
}

// The message about a selection. Its claims are the excerpt's rules, from end to end.
pub fn Draft.compose(self, program: Program, span: Span, found: Support) -> Message {
  require span.start <= program.source.size

  claim result.accounts_for(program.lines)
  claim result.keeps_strings_of(program)
  claim result.says("", @wording.question)
    and result.says("Expected: ", @wording.expected)
    and result.says("Happened: ", @wording.happened)

  // The selected lines are all there at any limit, and no other line is marked as selected.
  claim every line in 1..=program.lines.size {
    result.marks(line) == program.is_on_line(span, line)
  }

  // So are the lines that were added by hand. Any other line that's there is an optional one, or
  // is needed by a function.
  claim every line in 1..=program.lines.size {
    if not @is_optional(program, span, found, line)
        and not @is_for_body(program, span, found, line) {
      result.shows(line) == (program.is_on_line(span, line) or @is_added(found, line))
    }
  }

  // No line is kept while a nearer optional one is cut, unless the writer chose it.
  claim every far in 1..=program.lines.size {
    every near in 1..=program.lines.size {
      if (@is_optional(program, span, found, far) or @is_for_body(program, span, found, far))
          and @is_optional(program, span, found, near)
          and fitting.is_nearer(near, far, program.lines_of(span)) {
        result.shows(near) or not result.shows(far)
      }
    }
  }

  // One is cut only if there's no room, and kept only within the limit, unless a function was
  // ticked.
  claim every line in 1..=program.lines.size {
    if @is_optional(program, span, found, line) {
      if result.shows(line) {
        result.room(program.lines) <= @limit or not @added_functions.is_empty()
      } else {
        result.room(program.lines) >= @limit
      }
    }
  }

  // A line is there for a body only within the limit, and only with the whole of that function and
  // of every nearer one, apart from what was unticked.
  claim if @fates(program, program.lines_of(span), found) returns fates
      and @body_wishes(found.bodies) returns bodies {
    every line in 1..=program.lines.size {
      result.shows(line) == fates[line - 1].is_shown
        and if @is_for_body(program, span, found, line) and result.shows(line) {
          result.room(program.lines) <= @limit
            and fitting.is_in_whole_share(line, bodies.shares, fates, Set())
        }
    }
  }

  message.compose(program, span, @fates(program, program.lines_of(span), found), @wording)
}

// Whether a function needs this line, and neither has been unticked.
spec fn Draft.wants(self, body: Body, line: Int) -> Bool {
  body.lines.has(line) and not @removed.has(line) and not @removed_functions.has(body.first)
}

// Whether a function that was ticked wants this line.
spec fn Draft.is_pinned(self, all: [Body], line: Int) -> Bool {
  any body in all { @added_functions.has(body.first) and @wants(body, line) }
}

// By its own tick, or by its function's.
spec fn Draft.is_added(self, found: Support, line: Int) -> Bool {
  @added.has(line) or @is_pinned(found.bodies, line)
}

// An ordinary supporting line outside the selection, which the writer has neither added nor
// removed.
spec fn Draft.is_optional(self, program: Program, span: Span, found: Support, line: Int) -> Bool {
  found.ordinary.has(line)
    and not program.is_on_line(span, line)
    and not @is_added(found, line)
    and not @removed.has(line)
}

// The same, for a line that only a function's body needs.
spec fn Draft.is_for_body(self, program: Program, span: Span, found: Support, line: Int) -> Bool {
  (any body in found.bodies { @wants(body, line) })
    and not found.ordinary.has(line)
    and not program.is_on_line(span, line)
    and not @is_added(found, line)
}
