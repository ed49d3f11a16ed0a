// The rules that compare two messages, and their proofs. Nothing here runs.
part of draft

// Whatever line a message would have if no function came with its body, it still has when they do.
pub proof fn bodies_push_nothing_out(draft: Draft, program: Program, span: Span, found: Support) {
  require span.start <= program.source.size

  claim if draft.compose(program, span, Support { ordinary: found.ordinary }) returns without {
    if draft.compose(program, span, found) returns sent {
      every line in 1..=program.lines.size { sent.shows(line) or not without.shows(line) }
    }
  }
}

// Whatever line a message would have if bracket lines counted toward the limit, it still has.
pub proof fn not_counting_loses_nothing(
  draft: Draft,
  program: Program,
  span: Span,
  found: Support,
) {
  require span.start <= program.source.size

  claim if program.lines_of(span) returns selected {
    if draft.fit(program.lines.size, Set(), selected, found) returns counted {
      if draft.compose(program, span, found) returns sent {
        every line in 1..=program.lines.size { sent.shows(line) or not counted[line - 1].is_shown }
      }
    }
  }

  if program.lines_of(span) returns selected {
    keeps_lines(
      draft,
      draft,
      program.lines.size,
      Set(),
      program.bracket_lines,
      selected,
      found,
      found,
    )
  }
}

// Whichever bracket lines are gathered, ticked or unticked, a message has the same other lines.
pub proof fn bracket_lines_push_nothing_out(
  draft: Draft,
  other: Draft,
  program: Program,
  span: Span,
  found: Support,
  other_found: Support,
) {
  require span.start <= program.source.size
  require asks_for_same(draft, found, other, other_found, program.bracket_lines)

  claim if draft.compose(program, span, found) returns sent {
    if other.compose(program, span, other_found) returns other_sent {
      every line in 1..=program.lines.size {
        if sent.shows(line) and not bracket_lines.is_bracket_line(program.lines[line - 1]) {
          other_sent.shows(line)
        }
      }
    }
  }

  if program.lines_of(span) returns selected {
    keeps_lines(
      draft, other, program.lines.size, program.bracket_lines, program.bracket_lines, selected,
      found, other_found,
    )
  }
}

// Whether the limits, the ticks and the gathered lines are the same, apart from the free lines.
spec fn asks_for_same(
  draft: Draft,
  found: Support,
  other: Draft,
  other_found: Support,
  free: Set<Int>,
) -> Bool {
  draft.limit == other.limit
    and draft.added_functions == other.added_functions
    and draft.removed_functions == other.removed_functions
    and found.bodies.size == other_found.bodies.size
    and (every k in 0..found.bodies.size { found.bodies[k].first == other_found.bodies[k].first })
    and every line: Int {
      if not free.has(line) {
        draft.added.has(line) == other.added.has(line)
          and draft.removed.has(line) == other.removed.has(line)
          and found.ordinary.has(line) == other_found.ordinary.has(line)
          and every k in 0..found.bodies.size {
            found.bodies[k].lines.has(line) == other_found.bodies[k].lines.has(line)
          }
      }
    }
}

// Compares two fittings of one selection. The second asks for the same lines as the first, apart
// from free ones, and has at least the same lines free. It has every line that takes room in the
// first.
proof fn keeps_lines(
  a: Draft,
  b: Draft,
  line_count: Size,
  a_free: Set<Int>,
  b_free: Set<Int>,
  selected: Lines,
  a_found: Support,
  b_found: Support,
) {
  require asks_for_same(a, a_found, b, b_found, a_free)
  require every line in a_free { b_free.has(line) }

  claim if a.fit(line_count, a_free, selected, a_found) returns first {
    if b.fit(line_count, b_free, selected, b_found) returns second {
      every i in 0..line_count {
        if fitting.takes_room(first, a_free, i) { second[i].is_shown }
      }
    }
  }

  if a.fit(line_count, a_free, selected, a_found) returns first {
    if b.fit(line_count, b_free, selected, b_found) returns second {
      if a.ordinary_fates(line_count, a_free, selected, a_found.ordinary) returns a_plain {
        if b.ordinary_fates(line_count, b_free, selected, b_found.ordinary) returns b_plain {
          // If the second cut a line that the first kept, it would take less room, and not be full.
          prove every i in 0..line_count {
            if fitting.takes_room(a_plain, a_free, i) { b_plain[i].is_shown }
          } by {
            if fitting.takes_room(a_plain, a_free, i) and not b_plain[i].is_shown {
              prove a_plain[i] == :supporting and b_plain[i] == :cut
              fitting.compare_room(b_plain, b_free, a_plain, a_free)
            }
          }

          prove every line: Int {
            if not a_free.has(line) { a.is_added(a_found, line) == b.is_added(b_found, line) }
          }

          // A body's line shows that the first had room to spare, so neither cut an ordinary line.
          prove every i in 0..line_count {
            if fitting.takes_room(first, a_free, i) { second[i].is_shown }
          } by {
            if fitting.takes_room(first, a_free, i)
                and not a_plain[i].is_shown
                and not a.is_added(a_found, i + 1) {
              prove first[i] == :supporting and not a_found.ordinary.has(i + 1)
              fitting.compare_room(a_plain, a_free, first, a_free)
              prove not a_plain.has(:cut)
              fitting.compare_room(b_plain, b_free, a_plain, a_free)
              prove not b_plain.has(:cut)
              fitting.compare_room(first, b_free, first, a_free)
              prove fitting.has_room_for(first, b_plain, b.limit, b_free)
              keeps_bodies(a, b, a_free, b_free, a_found, b_found, i + 1, first)
              prove every j in 0..line_count {
                if b.is_added(b_found, j + 1) and not b_free.has(j + 1) { first[j].is_shown }
              }

              prove second[i].is_shown
            }

            prove if fitting.takes_room(first, a_free, i) and a_plain[i].is_shown {
              second[i].is_shown
            }

            prove if fitting.takes_room(first, a_free, i) and a.is_added(a_found, i + 1) {
              second[i].is_shown
            }
          }
        }
      }
    }
  }
}

// What holds a function whole for the first does for the second, apart from the free lines.
proof fn keeps_bodies(
  a: Draft,
  b: Draft,
  a_free: Set<Int>,
  b_free: Set<Int>,
  a_found: Support,
  b_found: Support,
  line: Int,
  fates: [Fate],
) {
  require asks_for_same(a, a_found, b, b_found, a_free)
  require every number in a_free { b_free.has(number) }
  require not a_free.has(line) and a.is_in_whole_body(a_found.bodies, line, fates)

  claim b.is_in_fitting_body(b_found.bodies, line, fates, b_free)
}
