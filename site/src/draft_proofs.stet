// The rules that compare two messages, and their proofs. Nothing here runs.
part of draft

// Whatever line a message would have if no function came with its body, it still has when they do.
pub proof fn bodies_push_nothing_out(draft: Draft, program: Program, span: Span, found: Support) {
  require span.start <= program.source.size

  claim if draft.compose(program, span, Support { ordinary: found.ordinary }) returns without {
    if draft.compose(program, span, found) returns sent {
      every line in 1..=program.lines.size { sent.shows(line) or not without.shows(line) }
    }
  }
}

// Whatever line a message would have if bracket lines counted toward the limit, it still has.
pub proof fn not_counting_loses_nothing(
  draft: Draft,
  program: Program,
  span: Span,
  found: Support,
) {
  require span.start <= program.source.size

  claim if program.lines_of(span) returns selected
      and draft.wishes(selected, found.ordinary) returns wishes
      and draft.body_wishes(found.bodies) returns bodies
      and fitting.fit(program.lines.size, wishes, bodies, Set()) returns counted
      and draft.compose(program, span, found) returns sent {
    every line in 1..=program.lines.size { sent.shows(line) or not counted[line - 1].is_shown }
  }

  if program.lines_of(span) returns selected
      and draft.wishes(selected, found.ordinary) returns wishes
      and draft.body_wishes(found.bodies) returns bodies {
    keeps_lines(program.lines.size, wishes, bodies, Set(), wishes, bodies, program.bracket_lines)
  }
}

// Whichever bracket lines are gathered, ticked or unticked, a message has the same other lines.
pub proof fn bracket_lines_push_nothing_out(
  draft: Draft,
  other: Draft,
  program: Program,
  span: Span,
  found: Support,
  other_found: Support,
) {
  require span.start <= program.source.size
  require asks_for_same(draft, found, other, other_found, program.bracket_lines)

  claim if draft.compose(program, span, found) returns sent {
    if other.compose(program, span, other_found) returns other_sent {
      every line in 1..=program.lines.size {
        if sent.shows(line) and not bracket_lines.is_bracket_line(program.lines[line - 1]) {
          other_sent.shows(line)
        }
      }
    }
  }

  if program.lines_of(span) returns selected {
    if draft.wishes(selected, found.ordinary) returns a
        and draft.body_wishes(found.bodies) returns a_bodies
        and other.wishes(selected, other_found.ordinary) returns b
        and other.body_wishes(other_found.bodies) returns b_bodies {
      free = program.bracket_lines
      keeps_lines(program.lines.size, a, a_bodies, free, b, b_bodies, free)
    }
  }
}

// Whether the limits, the ticks and the gathered lines are the same, apart from the free lines.
spec fn asks_for_same(
  draft: Draft,
  found: Support,
  other: Draft,
  other_found: Support,
  free: Set<Int>,
) -> Bool {
  draft.limit == other.limit
    and draft.added_functions == other.added_functions
    and draft.removed_functions == other.removed_functions
    and found.bodies.size == other_found.bodies.size
    and (every k in 0..found.bodies.size { found.bodies[k].first == other_found.bodies[k].first })
    and every line: Int {
      if not free.has(line) {
        draft.added.has(line) == other.added.has(line)
          and draft.removed.has(line) == other.removed.has(line)
          and found.ordinary.has(line) == other_found.ordinary.has(line)
          and every k in 0..found.bodies.size {
            found.bodies[k].lines.has(line) == other_found.bodies[k].lines.has(line)
          }
      }
    }
}

// If a second fitting asks for the same lines, apart from free ones, and has at least the same
// lines free, it has every line that takes room in the first.
proof fn keeps_lines(
  line_count: Size,
  a: Wishes,
  a_bodies: BodyWishes,
  a_free: Set<Int>,
  b: Wishes,
  b_bodies: BodyWishes,
  b_free: Set<Int>,
) {
  require a.selected == b.selected and a.limit == b.limit
  require are_same_shares(a_bodies.shares, b_bodies.shares, a_free)
  require every line: Int {
    if not a_free.has(line) {
      a.added.has(line) == b.added.has(line)
        and a.supporting.has(line) == b.supporting.has(line)
        and a_bodies.pinned.has(line) == b_bodies.pinned.has(line)
    }
  }

  require every line in a_free { b_free.has(line) }

  claim if fitting.fit(line_count, a, a_bodies, a_free) returns first {
    if fitting.fit(line_count, b, b_bodies, b_free) returns second {
      every i in 0..line_count {
        if fitting.takes_room(first, a_free, i) { second[i].is_shown }
      }
    }
  }

  if fitting.fit(line_count, a, a_bodies, a_free) returns first
      and fitting.fit(line_count, b, b_bodies, b_free) returns second
      and fitting.fit_ordinary(line_count, a, a_free) returns a_plain
      and fitting.fit_ordinary(line_count, b, b_free) returns b_plain {
    // If the second cut a line that the first kept, it would take less room, and not be full.
    prove every i in 0..line_count {
      if fitting.takes_room(a_plain, a_free, i) { b_plain[i].is_shown }
    } by {
      if fitting.takes_room(a_plain, a_free, i) and not b_plain[i].is_shown {
        prove a_plain[i] == :supporting and b_plain[i] == :cut
        fitting.compare_room(b_plain, b_free, a_plain, a_free)
      }
    }

    // A body's line shows that the first had room to spare, so neither cut an ordinary line.
    prove every i in 0..line_count {
      if fitting.takes_room(first, a_free, i) { second[i].is_shown }
    } by {
      if fitting.takes_room(first, a_free, i)
          and not a_plain[i].is_shown
          and not a_bodies.pinned.has(i + 1) {
        prove fitting.room(first, a_free) <= a.limit
        fitting.compare_room(a_plain, a_free, first, a_free)
        fitting.compare_room(b_plain, b_free, a_plain, a_free)
        prove not a_plain.has(:cut) and not b_plain.has(:cut)

        // So the first is itself an excerpt that shows the second has room for that body.
        fitting.compare_room(first, b_free, first, a_free)
        prove fitting.has_room_for(first, b_plain, b.limit, b_free)
        keeps_shares(a_bodies.shares, a_free, b_bodies.shares, b_free, i + 1, first)
        prove fitting.is_whole(b_bodies.pinned, first, b_free)
      }
    }
  }
}

// What holds a function whole for the first does for the second, apart from the free lines.
proof fn keeps_shares(
  a: [List<Int>],
  a_free: Set<Int>,
  b: [List<Int>],
  b_free: Set<Int>,
  line: Int,
  fates: [Fate],
) {
  require are_same_shares(a, b, a_free)
  require every number in a_free { b_free.has(number) }
  require not a_free.has(line) and fitting.is_in_whole_share(line, a, fates, Set())

  claim fitting.is_in_whole_share(line, b, fates, b_free)
}

spec fn are_same_shares(a: [List<Int>], b: [List<Int>], free: Set<Int>) -> Bool {
  a.size == b.size and every k in 0..a.size {
    every line: Int { free.has(line) or a[k].has(line) == b[k].has(line) }
  }
}
