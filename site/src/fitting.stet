// Decides which lines go in the excerpt. In these lists, line 1 is at index 0. `free` has the
// numbers of the lines that don't count toward the limit, which are the bracket lines.
import ./program { Lines }

pub table Fate | is_shown: Bool {
  selected     | true
  // The writer put it in by hand.
  added        | true
  supporting   | true
  // It supports the selection, but there was no room for it.
  cut          | false
  unused       | false
}

// The claims here and in message.stet all rest on this column.
claim every fate: Fate { fate.is_shown == (fate is not :cut | :unused) }

// What the writer has asked for, apart from functions' bodies. The lists hold line numbers.
pub data Wishes { selected: Lines, added: List<Int>, supporting: List<Int>, limit: Int }

pub data BodyWishes {
  // Each share has the numbers of one function's lines, and the nearest function comes first.
  shares: List<List<Int>> = [],
  // The lines of the functions that were ticked.
  pinned: List<Int> = [],
}

// The ordinary lines get room first, and the bodies get what's left. Each of those steps has its
// own claims, and these are about the two together.
pub fn fit(line_count: Size, wishes: Wishes, bodies: BodyWishes, free: Set<Int>) -> List<Fate> {
  claim result.size == line_count

  // An ordinary line that has room without the bodies has it with them.
  claim if fit_ordinary(line_count, wishes, free) returns plain {
    every i in 0..line_count {
      if not plain[i].is_shown and bodies.pinned.has(i + 1) {
        result[i] == :added
      } else if plain[i] == :unused and any share in bodies.shares { share.has(i + 1) } {
        result[i] is :supporting | :cut
      } else {
        result[i] == plain[i]
      }
    }
  }

  // An ordinary line is cut only from a full message, in which every supporting line is nearer.
  claim every gone in 0..line_count {
    if result[gone] == :cut and wishes.supporting.has(gone + 1) {
      room(result, free) >= wishes.limit and every kept in 0..line_count {
        if result[kept] == :supporting { is_nearer(kept + 1, gone + 1, wishes.selected) }
      }
    }
  }

  // A body is shown only within the limit, and only whole.
  claim every i in 0..line_count {
    if result[i] == :supporting and not wishes.supporting.has(i + 1) {
      room(result, free) <= wishes.limit and is_in_whole_share(i + 1, bodies.shares, result, Set())
    }
  }

  // A body is shown if any excerpt within the limit has it, the nearer ones, and all the lines that
  // come before bodies.
  claim if fit_ordinary(line_count, wishes, free) returns plain {
    every other: List<Fate> {
      every line in 1..=line_count {
        if not plain.has(:cut)
            and has_room_for(other, plain, wishes.limit, free)
            and is_whole(bodies.pinned, other, free)
            and is_in_whole_share(line, bodies.shares, other, free) {
          result[line - 1].is_shown
        }
      }
    }
  }

  // A function that was ticked comes on top of the ordinary lines, so that it can't push one out.
  ticked = showing(fit_ordinary(line_count, wishes, free), bodies.pinned, :added)
  add_bodies(ticked, bodies.shares, wishes.selected, wishes.limit, free)
}

// What the excerpt would be if no function had a body.
pub fn fit_ordinary(line_count: Size, wishes: Wishes, free: Set<Int>) -> List<Fate> {
  claim result.size == line_count

  // The selected lines always stay, whatever the limit, and so do those that were added by hand.
  claim every i in 0..line_count {
    (result[i] == :selected) == (wishes.selected.first <= i + 1 <= wishes.selected.last)
  }

  claim every i in 0..line_count {
    if wishes.added.has(i + 1) { result[i].is_shown }
  }

  // A supporting line is left out only by being cut, and no other line gets in.
  claim every i in 0..line_count {
    (result[i] is :supporting | :cut)
      == (wishes.supporting.has(i + 1)
        and not wishes.selected.has(i + 1)
        and not wishes.added.has(i + 1))
  }

  claim every i in 0..line_count {
    if result[i] == :added { wishes.added.has(i + 1) }
  }

  // Every line that's cut is farther from the selection than every supporting line that stays.
  claim every gone in 0..line_count {
    every kept in 0..line_count {
      if result[gone] == :cut and result[kept] == :supporting {
        is_nearer(kept + 1, gone + 1, wishes.selected)
      }
    }
  }

  // It cuts as many as it must, and no more.
  claim if result.has(:supporting) { room(result, free) <= wishes.limit }
  claim if result.has(:cut) { room(result, free) >= wishes.limit }

  // Within the limit, a free line is cut only behind a nearer line that counts.
  claim every i in 0..line_count {
    if result[i] == :cut and free.has(i + 1) and room(result, free) <= wishes.limit {
      any j in 0..line_count {
        result[j] == :cut and not free.has(j + 1) and is_nearer(j + 1, i + 1, wishes.selected)
      }
    }
  }

  var fates = List.filled_by(line_count, index => fate_without_room(index + 1, wishes))
  var taken = room_taken(fates, free)
  if taken > wishes.limit { return fates }
  while taken < wishes.limit and nearest_cut(fates, wishes.selected, free) is some(index) {
    invariant fates.size == line_count and taken == room(fates, free)
    invariant every i in 0..line_count {
      fates[i] == fate_without_room(i + 1, wishes)
        or (fates[i] == :supporting
          and fate_without_room(i + 1, wishes) == :cut
          and not free.has(i + 1))
    }

    invariant every gone in 0..line_count {
      every kept in 0..line_count {
        if fates[gone] == :cut and not free.has(gone + 1) and fates[kept] == :supporting {
          is_nearer(kept + 1, gone + 1, wishes.selected)
        }
      }
    }

    spec before = fates
    fates[index] = :supporting
    proof count_differs_at(
      range_list(0, line_count),
      index,
      i => takes_room(before, free, i),
      i => takes_room(fates, free, i),
    )
    taken += 1
  }

  with_free_lines(fates, wishes.selected, free)
}

// Brings in the free lines, as far out as the nearest line that there's no room for.
fn with_free_lines(fates: [Fate], selected: Lines, free: Set<Int>) -> List<Fate> {
  claim result.size == fates.size and room(result, free) == room(fates, free)
  claim every i in 0..fates.size {
    if fates[i] == :cut and free.has(i + 1) and not any j in 0..fates.size {
      fates[j] == :cut and not free.has(j + 1) and is_nearer(j + 1, i + 1, selected)
    } {
      result[i] == :supporting
    } else {
      result[i] == fates[i]
    }
  }

  edge = nearest_cut(fates, selected, free)
  List.filled_by(fates.size, index => {
    is_past_edge = edge is some(at) and comes_before(at + 1, index + 1, selected)
    if fates[index] == :cut and not is_past_edge and free.has(index + 1) {
      Fate.supporting
    } else {
      fates[index]
    }
  })
}

// Gives the room that `fates` leave to the functions' bodies.
fn add_bodies(
  fates: [Fate],
  shares: [List<Int>],
  selected: Lines,
  limit: Int,
  free: Set<Int>,
) -> List<Fate> {
  proved require not fates.has(:cut) or room(fates, free) >= limit

  claim result.size == fates.size

  // A body takes nothing from any other line, and a line of one is left out only by being cut.
  claim every i in 0..fates.size {
    if fates[i] == :unused and any share in shares { share.has(i + 1) } {
      result[i] is :supporting | :cut
    } else {
      result[i] == fates[i]
    }
  }

  // A line gets in only with the whole of a share, and of every nearer one.
  claim every i in 0..fates.size {
    if result[i].is_shown and not fates[i].is_shown {
      is_in_whole_share(i + 1, shares, result, Set())
    }
  }

  // A line gets in only if it's nearer than every line that's already been cut.
  claim every i in 0..fates.size {
    if result[i].is_shown and not fates[i].is_shown { not is_too_distant(i + 1, fates, selected) }
  }

  // It adds a share only within the limit, and stops only at one that would go over it, or that
  // needs a free line that's too distant.
  claim room(fates, free) <= room(result, free) <= max(limit, room(fates, free))
  claim every i in 0..fates.size {
    if result[i].is_shown and not fates[i].is_shown { room(result, free) <= limit }
  }

  claim every k in 0..shares.size {
    if not is_whole(shares[k], result, Set())
        and every j in 0..k { is_whole(shares[j], result, Set()) } {
      room(result, free) + room_needed(shares[k], result, free) > limit or any i in 0..fates.size {
        shares[k].has(i + 1)
          and free.has(i + 1)
          and not fates[i].is_shown
          and is_too_distant(i + 1, fates, selected)
      }
    }
  }

  // So if any excerpt within the limit has these lines, and some of the nearest shares, this has
  // those shares too.
  claim every other: List<Fate> {
    every k in 0..shares.size {
      if not fates.has(:cut)
          and has_room_for(other, fates, limit, free)
          and every j in 0..=k { is_whole(shares[j], other, free) } {
        is_whole(shares[k], result, Set())
      }
    }
  }

  edge = nearest_cut(fates, selected, Set())
  var fitted = fates.list(), kept = 0
  while kept < shares.size {
    invariant 0 <= kept <= shares.size and fitted.size == fates.size
    invariant room(fates, free) <= room(fitted, free) <= max(limit, room(fates, free))
    invariant every j in 0..kept { is_whole(shares[j], fitted, Set()) }
    invariant every i in 0..fates.size {
      fitted[i] == fates[i]
        or (fates[i] == :unused
          and fitted[i] == :supporting
          and not is_too_distant(i + 1, fates, selected)
          and any k in 0..kept { shares[k].has(i + 1) })
    }

    wider = showing(fitted, shares[kept], :supporting)
    proof compare_room(fitted, free, wider, free)
    prove room(wider, free) == room(fitted, free) + room_needed(shares[kept], fitted, free)
    prove every other: List<Fate> {
      if has_room_for(other, fates, limit, free)
          and every j in 0..=kept { is_whole(shares[j], other, free) } {
        room(wider, free) <= limit
      }
    } by {
      if has_room_for(other, fates, limit, free)
          and every j in 0..=kept { is_whole(shares[j], other, free) } {
        compare_room(wider, free, other, free)
      }
    }

    if room_taken(wider, free) > limit { break }

    // A share may need no room, and it still mustn't reach as far as a line that was cut.
    if edge is some(at)
        and shares[kept].any(
          line => fates.get(line - 1)?.is_shown == false
            and not comes_before(line, at + 1, selected)
        ) {
      break
    }

    fitted = wider
    kept += 1
  }

  marked = marking_cut(fitted, shares)
  proof compare_room(fitted, free, marked, free)
  prove every k in 0..shares.size {
    room_needed(shares[k], marked, free) == room_needed(shares[k], fitted, free)
  }

  marked
}

fn marking_cut(fates: [Fate], shares: [List<Int>]) -> List<Fate> {
  claim result.size == fates.size
  claim every i in 0..fates.size {
    if fates[i] == :unused and any share in shares { share.has(i + 1) } {
      result[i] == :cut
    } else {
      result[i] == fates[i]
    }
  }

  wanted = Set.of(shares.flat_map(share => copy share))
  List.filled_by(fates.size, index => {
    if fates[index] == :unused and wanted.has(index + 1) { Fate.cut } else { fates[index] }
  })
}

// Whether this line or a nearer one is cut.
spec fn is_too_distant(line: Int, fates: [Fate], selected: Lines) -> Bool {
  any i in 0..fates.size { fates[i] == :cut and not is_nearer(line, i + 1, selected) }
}

// Whether all of a function's lines are shown, apart from those in `except`.
pub spec fn is_whole(share: [Int], fates: [Fate], except: Set<Int>) -> Bool {
  every i in 0..fates.size {
    if share.has(i + 1) and not except.has(i + 1) { fates[i].is_shown }
  }
}

// Whether a share has this line, and it and every nearer one are whole.
pub spec fn is_in_whole_share(
  line: Int,
  shares: [List<Int>],
  fates: [Fate],
  except: Set<Int>,
) -> Bool {
  any k in 0..shares.size {
    shares[k].has(line) and every j in 0..=k { is_whole(shares[j], fates, except) }
  }
}

// Whether `other` is within the limit, and shows each line that takes room in `fates`.
pub spec fn has_room_for(other: [Fate], fates: [Fate], limit: Int, free: Set<Int>) -> Bool {
  other.size == fates.size and room(other, free) <= limit and every i in 0..fates.size {
    if takes_room(fates, free, i) { other[i].is_shown }
  }
}

spec fn room_needed(share: [Int], fates: [Fate], free: Set<Int>) -> Int {
  range_list(0, fates.size)
    .count(i => share.has(i + 1) and not fates[i].is_shown and not free.has(i + 1))
}

// Gives a fate to those of these lines that aren't shown yet.
fn showing(fates: [Fate], lines: [Int], fate: Fate) -> List<Fate> {
  proved require fate.is_shown

  claim result.size == fates.size
  claim every i in 0..fates.size {
    result[i] == if not fates[i].is_shown and lines.has(i + 1) { fate } else { fates[i] }
  }

  var wider = fates.list()
  for index, old_fate in fates {
    if not old_fate.is_shown and lines.has(index + 1) { wider[index] = fate }
  }

  wider
}

pub fn shown_count(fates: [Fate]) -> Int {
  claim result == fates.count(fate => fate is not :cut | :unused)

  fates.count(fate => fate.is_shown)
}

// How much of the limit the lines that are shown use up.
pub spec fn room(fates: [Fate], free: Set<Int>) -> Int {
  range_list(0, fates.size).count(i => takes_room(fates, free, i))
}

pub spec fn takes_room(fates: [Fate], free: Set<Int>, index: Int) -> Bool {
  fates.get(index)?.is_shown == true and not free.has(index + 1)
}

// If each line that takes room in `few` does in `more`, they differ by just the other lines.
pub proof fn compare_room(few: [Fate], few_free: Set<Int>, more: [Fate], more_free: Set<Int>) {
  require few.size == more.size
  require every i in 0..few.size {
    if takes_room(few, few_free, i) { takes_room(more, more_free, i) }
  }

  claim room(more, more_free)
    == room(few, few_free) + range_list(0, few.size)
      .count(i => takes_room(more, more_free, i) and not takes_room(few, few_free, i))
  claim (room(more, more_free) == room(few, few_free)) == every i in 0..few.size {
    takes_room(more, more_free, i) == takes_room(few, few_free, i)
  }
}

pub fn room_taken(fates: [Fate], free: Set<Int>) -> Int {
  claim result == room(fates, free)

  var taken = 0
  for index, fate in fates {
    if fate.is_shown and not free.has(index + 1) { taken += 1 }
  }

  taken
}

// Of two lines that are as far from the selection, the earlier one counts as nearer.
pub spec fn is_nearer(line: Int, other: Int, selected: Lines) -> Bool {
  distance(line, selected) < distance(other, selected)
    or (distance(line, selected) == distance(other, selected) and line < other)
}

spec fn distance(line: Int, selected: Lines) -> Int {
  max(0, max(selected.first - line, line - selected.last))
}

// The index of the line that has the first pick of any room.
fn nearest_cut(fates: [Fate], selected: Lines, free: Set<Int>) -> Int? {
  claim if result is some(at) {
    0 <= at < fates.size and fates[at] == :cut and not free.has(at + 1)
  }

  claim every i in 0..fates.size {
    if fates[i] == :cut and not free.has(i + 1) {
      result is some(at) and (at == i or is_nearer(at + 1, i + 1, selected))
    }
  }

  var nearest: Int? = none
  for index, fate in fates {
    if fate != :cut or free.has(index + 1) { continue }
    if nearest is some(best) and comes_before(best + 1, index + 1, selected) { continue }
    nearest = index
  }

  nearest
}

fn comes_before(line: Int, other: Int, selected: Lines) -> Bool {
  claim result == is_nearer(line, other, selected)

  (selected.distance_to(line), line) < (selected.distance_to(other), other)
}

fn fate_without_room(line: Int, wishes: Wishes) -> Fate {
  if wishes.selected.has(line) { return :selected }
  if wishes.added.has(line) { return :added }
  if wishes.supporting.has(line) { :cut } else { :unused }
}
