// A question as it's being written, and the message that it gives. Its parts have the ways to
// change it. Each method that takes a Program expects the one that was read from the draft's own
// code.
import json { Json }
import ./bodies { Body }
import ./bracket_lines
import ./fitting { Fate, Wishes }
import ./language { Language }
import ./message { Message, Wording }
import ./pasting
import ./program { Lines, Program }
import ./selection { Rung, Span }
import ./support { Support }

part draft_editing, draft_proofs, draft_taps, draft_ticks

pub const min_limit = 1
pub const max_limit = 40

// What was tapped to begin the selection.
pub type Anchor = token(start: Int) | lines(Lines)
Anchor is Json

pub data Draft {
  code: Text = "",
  // It's none while the language is left to be guessed.
  language: Language? = none,
  anchor: Anchor? = none,
  // How many times the selection has been widened.
  rung: Int = 0,
  wording: Wording = Wording {},
  // The most lines of code that the excerpt should have, not counting bracket lines.
  limit: Int = 12,
  // The numbers of the lines that were put in or taken out by hand.
  added: List<Int> = [],
  removed: List<Int> = [],
  // The same for whole functions, by the positions of their first tokens.
  added_functions: List<Int> = [],
  removed_functions: List<Int> = [],
}

Draft is Json

pub fn Draft.fates(self, program: Program, selected: Lines, found: Support) -> List<Fate> {
  @fit(program.lines.size, program.bracket_lines, selected, found)
}

// The lines in `free` don't count toward the limit.
fn Draft.fit(
  self,
  line_count: Size,
  free: Set<Int>,
  selected: Lines,
  found: Support,
) -> List<Fate> {
  claim result.size == line_count

  // An ordinary line that has room without the bodies has it with them.
  claim if @ordinary_fates(line_count, free, selected, found.ordinary) returns plain {
    every line in 1..=result.size {
      if plain[line - 1].is_shown {
        result[line - 1] == plain[line - 1]
      } else if @is_added(found, line) {
        result[line - 1] == :added
      } else if plain[line - 1] == :unused and any body in found.bodies { @wants(body, line) } {
        result[line - 1] is :supporting | :cut
      } else {
        result[line - 1] == plain[line - 1]
      }
    }
  }

  claim if result.has(:cut)
      and @ordinary_fates(line_count, free, selected, found.ordinary) returns plain {
    if plain.has(:cut) { fitting.room(result, free) >= @limit }
  }

  claim if @added_functions.is_empty() and result.has(:supporting) {
    fitting.room(result, free) <= @limit
  }

  claim every line in 1..=result.size {
    if result[line - 1] == :supporting and not found.ordinary.has(line) {
      fitting.room(result, free) <= @limit and @is_in_whole_body(found.bodies, line, result)
    }
  }

  claim @keeps_nearer_lines(found.ordinary, selected, result)

  // A body is shown if any excerpt within the limit has it, the nearer ones, and all the lines that
  // come before bodies.
  claim if @ordinary_fates(line_count, free, selected, found.ordinary) returns plain {
    every other: List<Fate> {
      every line in 1..=line_count {
        if not plain.has(:cut)
            and fitting.has_room_for(other, plain, @limit, free)
            and (every i in 0..line_count {
              if @is_added(found, i + 1) and not free.has(i + 1) { other[i].is_shown }
            })
            and @is_in_fitting_body(found.bodies, line, other, free) {
          result[line - 1].is_shown
        }
      }
    }
  }

  // A function that was ticked comes on top of the ordinary lines, so that it can't push one out.
  ordinary = @ordinary_fates(line_count, free, selected, found.ordinary)
  ticked = fitting.showing(ordinary, @ticked_lines(found.bodies), :added)
  @with_bodies(ticked, found.bodies, selected, free)
}

// This is `fitting.add_bodies`, for the lines that haven't been unticked.
fn Draft.with_bodies(
  self,
  fates: [Fate],
  all: [Body],
  selected: Lines,
  free: Set<Int>,
) -> List<Fate> {
  proved require not fates.has(:cut) or fitting.room(fates, free) >= @limit

  claim result.size == fates.size
  claim fitting.room(fates, free)
    <= fitting.room(result, free)
    <= max(@limit, fitting.room(fates, free))
  claim every line in 1..=fates.size {
    if fates[line - 1] == :unused and any body in all { @wants(body, line) } {
      result[line - 1] is :supporting | :cut
    } else {
      result[line - 1] == fates[line - 1]
    }
  }

  claim every line in 1..=fates.size {
    if result[line - 1].is_shown and not fates[line - 1].is_shown {
      fitting.room(result, free) <= @limit and @is_in_whole_body(all, line, result)
    }
  }

  claim every line in 1..=fates.size {
    if result[line - 1].is_shown and not fates[line - 1].is_shown {
      not fitting.is_too_distant(line, fates, selected)
    }
  }

  claim every other: List<Fate> {
    every line in 1..=fates.size {
      if not fates.has(:cut)
          and fitting.has_room_for(other, fates, @limit, free)
          and @is_in_fitting_body(all, line, other, free) {
        result[line - 1].is_shown
      }
    }
  }

  shares = all.map(body => @share(body))
  prove every k in 0..all.size {
    every line: Int { shares[k].has(line) == @wants(all[k], line) }
  }

  fitting.add_bodies(fates, shares, selected, @limit, free)
}

// Whether each ordinary line is shown if a more distant supporting line is, unless it was unticked.
spec fn Draft.keeps_nearer_lines(self, ordinary: [Int], selected: Lines, fates: [Fate]) -> Bool {
  opaque

  every far in 1..=fates.size {
    every near in 1..=fates.size {
      if fates[far - 1] == :supporting
          and ordinary.has(near)
          and not @removed.has(near)
          and fitting.is_nearer(near, far, selected) {
        fates[near - 1].is_shown
      }
    }
  }
}

// Whether a function wants this line, and it and every nearer one have all the lines that they
// want.
spec fn Draft.is_in_whole_body(self, all: [Body], line: Int, fates: [Fate]) -> Bool {
  any k in 0..all.size {
    @wants(all[k], line) and every j in 0..=k {
      every i in 0..fates.size {
        if @wants(all[j], i + 1) { fates[i].is_shown }
      }
    }
  }
}

// The same, apart from the free lines.
spec fn Draft.is_in_fitting_body(
  self,
  all: [Body],
  line: Int,
  fates: [Fate],
  free: Set<Int>,
) -> Bool {
  any k in 0..all.size {
    @wants(all[k], line) and every j in 0..=k {
      every i in 0..fates.size {
        if @wants(all[j], i + 1) and not free.has(i + 1) { fates[i].is_shown }
      }
    }
  }
}

fn Draft.ticked_lines(self, all: [Body]) -> List<Int> {
  claim every line: Int {
    result.has(line) == any body in all { @added_functions.has(body.first) and @wants(body, line) }
  }

  all.filter(body => @added_functions.has(body.first)).flat_map(body => @share(body))
}

// The lines of a function that haven't been unticked.
fn Draft.share(self, body: Body) -> List<Int> {
  claim every line: Int { result.has(line) == @wants(body, line) }

  if @removed_functions.has(body.first) { return [] }
  body.lines.filter(line => not @removed.has(line))
}

// What the excerpt would be if no function had a body.
fn Draft.ordinary_fates(
  self,
  line_count: Size,
  free: Set<Int>,
  selected: Lines,
  supporting: [Int],
) -> List<Fate> {
  claim result.size == line_count
  claim every line in 1..=result.size {
    if selected.first <= line <= selected.last {
      result[line - 1] == :selected
    } else if @added.has(line) {
      result[line - 1] == :added
    } else if supporting.has(line) and not @removed.has(line) {
      result[line - 1] is :supporting | :cut
    } else {
      result[line - 1] == :unused
    }
  }

  claim every far in 1..=result.size {
    every near in 1..=result.size {
      if result[far - 1] == :supporting and fitting.is_nearer(near, far, selected) {
        result[near - 1] != :cut
      }
    }
  }

  claim if result.has(:supporting) { fitting.room(result, free) <= @limit }
  claim if result.has(:cut) { fitting.room(result, free) >= @limit }

  wanted = supporting.filter(line => not @removed.has(line))
  wishes = Wishes { selected, added: @added, supporting: wanted, limit: @limit }
  fitting.fit(line_count, wishes, free)
}

// The message about a selection. Its claims are the excerpt's rules, from end to end.
pub fn Draft.compose(self, program: Program, span: Span, found: Support) -> Message {
  require span.start <= program.source.size

  claim result.accounts_for(program.lines)
  claim result.keeps_strings_of(program)
  claim result.says("", @wording.question)
    and result.says("Expected: ", @wording.expected)
    and result.says("Happened: ", @wording.happened)

  // The selected lines are all there at any limit, and no other line is marked as selected.
  claim every line in 1..=program.lines.size {
    result.marks(line) == program.is_on_line(span, line)
  }

  // So are the lines that were added by hand. Any other line that's there is an optional one, or
  // is needed by a function.
  claim every line in 1..=program.lines.size {
    if not @is_optional(program, span, found, line)
        and not @is_for_body(program, span, found, line) {
      result.shows(line) == (program.is_on_line(span, line) or @is_added(found, line))
    }
  }

  // No line is kept while a nearer optional one is cut, unless the writer chose it.
  claim every far in 1..=program.lines.size {
    every near in 1..=program.lines.size {
      if (@is_optional(program, span, found, far) or @is_for_body(program, span, found, far))
          and @is_optional(program, span, found, near)
          and fitting.is_nearer(near, far, program.lines_of(span)) {
        result.shows(near) or not result.shows(far)
      }
    }
  }

  // One is cut only if there's no room, and kept only within the limit, unless a function was
  // ticked.
  claim every line in 1..=program.lines.size {
    if @is_optional(program, span, found, line) {
      if result.shows(line) {
        result.room(program.lines) <= @limit or not @added_functions.is_empty()
      } else {
        result.room(program.lines) >= @limit
      }
    }
  }

  // A line is there for a body only within the limit, and only with the whole of that function and
  // of every nearer one, apart from what was unticked.
  claim every line in 1..=program.lines.size {
    if @is_for_body(program, span, found, line) and result.shows(line) {
      result.room(program.lines) <= @limit and any k in 0..found.bodies.size {
        @wants(found.bodies[k], line) and every j in 0..=k {
          every other in 1..=program.lines.size {
            if @wants(found.bodies[j], other) { result.shows(other) }
          }
        }
      }
    }
  }

  message.compose(program, span, @fates(program, program.lines_of(span), found), @wording)
}

// Whether a function needs this line, and neither has been unticked.
spec fn Draft.wants(self, body: Body, line: Int) -> Bool {
  body.lines.has(line) and not @removed.has(line) and not @removed_functions.has(body.first)
}

// By its own tick, or by its function's.
spec fn Draft.is_added(self, found: Support, line: Int) -> Bool {
  @added.has(line)
    or any body in found.bodies { @added_functions.has(body.first) and @wants(body, line) }
}

// An ordinary supporting line outside the selection, which the writer has neither added nor
// removed.
spec fn Draft.is_optional(self, program: Program, span: Span, found: Support, line: Int) -> Bool {
  found.ordinary.has(line)
    and not program.is_on_line(span, line)
    and not @is_added(found, line)
    and not @removed.has(line)
}

// The same, for a line that only a function's body needs.
spec fn Draft.is_for_body(self, program: Program, span: Span, found: Support, line: Int) -> Bool {
  (any body in found.bodies { @wants(body, line) })
    and not found.ordinary.has(line)
    and not program.is_on_line(span, line)
    and not @is_added(found, line)
}
