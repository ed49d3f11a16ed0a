// Compares two fittings of one selection, for the rules about bracket lines. The second asks for
// the same lines as the first, apart from free ones, and has at least the same lines free.
part of draft

// The second has every line that takes room in the first.
proof fn keeps_lines(
  a: Draft,
  b: Draft,
  line_count: Size,
  a_free: Set<Int>,
  b_free: Set<Int>,
  selected: Lines,
  a_found: Support,
  b_found: Support,
) {
  require asks_for_same(a, a_found, b, b_found, a_free)
  require every line in a_free { b_free.has(line) }

  claim if a.fit(line_count, a_free, selected, a_found) returns first {
    if b.fit(line_count, b_free, selected, b_found) returns second {
      every i in 0..line_count {
        if fitting.takes_room(first, a_free, i) { second[i].is_shown }
      }
    }
  }

  if a.fit(line_count, a_free, selected, a_found) returns first {
    if b.fit(line_count, b_free, selected, b_found) returns second {
      if a.ordinary_fates(line_count, a_free, selected, a_found.ordinary) returns a_plain {
        if b.ordinary_fates(line_count, b_free, selected, b_found.ordinary) returns b_plain {
          // If the second cut a line that the first kept, it would take less room, and not be full.
          prove every i in 0..line_count {
            if fitting.takes_room(a_plain, a_free, i) { b_plain[i].is_shown }
          } by {
            if fitting.takes_room(a_plain, a_free, i) and not b_plain[i].is_shown {
              prove a_plain[i] == :supporting and b_plain[i] == :cut
              fitting.compare_room(b_plain, b_free, a_plain, a_free)
            }
          }

          prove every line: Int {
            if not a_free.has(line) { a.is_added(a_found, line) == b.is_added(b_found, line) }
          }

          // A body's line shows that the first had room to spare, so neither cut an ordinary line.
          prove every i in 0..line_count {
            if fitting.takes_room(first, a_free, i) { second[i].is_shown }
          } by {
            if fitting.takes_room(first, a_free, i)
                and not a_plain[i].is_shown
                and not a.is_added(a_found, i + 1) {
              prove first[i] == :supporting and not a_found.ordinary.has(i + 1)
              fitting.compare_room(a_plain, a_free, first, a_free)
              prove not a_plain.has(:cut)
              fitting.compare_room(b_plain, b_free, a_plain, a_free)
              prove not b_plain.has(:cut)
              fitting.compare_room(first, b_free, first, a_free)
              prove fitting.has_room_for(first, b_plain, b.limit, b_free)
              keeps_bodies(a, b, a_free, b_free, a_found, b_found, i + 1, first)
              prove every j in 0..line_count {
                if b.is_added(b_found, j + 1) and not b_free.has(j + 1) { first[j].is_shown }
              }

              prove second[i].is_shown
            }

            prove if fitting.takes_room(first, a_free, i) and a_plain[i].is_shown {
              second[i].is_shown
            }

            prove if fitting.takes_room(first, a_free, i) and a.is_added(a_found, i + 1) {
              second[i].is_shown
            }
          }
        }
      }
    }
  }
}

// What holds a function whole for the first does for the second, apart from the free lines.
proof fn keeps_bodies(
  a: Draft,
  b: Draft,
  a_free: Set<Int>,
  b_free: Set<Int>,
  a_found: Support,
  b_found: Support,
  line: Int,
  fates: [Fate],
) {
  require asks_for_same(a, a_found, b, b_found, a_free)
  require every number in a_free { b_free.has(number) }
  require not a_free.has(line) and a.is_in_whole_body(a_found.bodies, line, fates)

  claim b.is_in_fitting_body(b_found.bodies, line, fates, b_free)
}
