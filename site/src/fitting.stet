// Decides which lines go in the excerpt. In these lists, line 1 is at index 0.
import ./program { Lines }

pub table Fate | is_shown: Bool {
  selected     | true
  // The writer put it in by hand.
  added        | true
  supporting   | true
  // It supports the selection, but there was no room for it.
  cut          | false
  unused       | false
}

// The claims here and in excerpt.stet all rest on this column.
claim every fate: Fate { fate.is_shown == (fate is not :cut | :unused) }

// What the writer has asked for. The lists hold line numbers.
pub data Wishes { selected: Lines, added: List<Int>, supporting: List<Int>, limit: Int }

pub fn fit(line_count: Size, wishes: Wishes) -> List<Fate> {
  claim result.size == line_count

  // The selected lines always stay, whatever the limit, and so do those that were added by hand.
  claim every i in 0..line_count {
    (result[i] == :selected) == (wishes.selected.first <= i + 1 <= wishes.selected.last)
  }

  claim every i in 0..line_count {
    if wishes.added.has(i + 1) { result[i].is_shown }
  }

  // An earlier supporting line is left out only by being cut, and no other line gets in.
  claim every i in 0..line_count {
    (result[i] is :supporting | :cut)
      == (wishes.supporting.has(i + 1)
        and i + 1 < wishes.selected.first
        and not wishes.added.has(i + 1))
  }

  claim every i in 0..line_count {
    if result[i] == :added { wishes.added.has(i + 1) }
  }

  // Every line that's cut is farther from the selection than every supporting line that stays.
  claim every gone in 0..line_count {
    every kept in 0..line_count {
      if result[gone] == :cut and result[kept] == :supporting {
        distance(gone + 1, wishes.selected) > distance(kept + 1, wishes.selected)
      }
    }
  }

  // It cuts as many as it must, and no more.
  claim if result.has(:supporting) { shown_count(result) <= wishes.limit }
  claim if result.has(:cut) { shown_count(result) >= wishes.limit }

  var fates = List.filled_by(line_count, index => fate_without_room(index + 1, wishes))
  var shown = shown_count(fates)

  // Supporting lines are all above the selection, so going upward gives the nearest first pick.
  for index in reverse 0..line_count {
    invariant fates.size == line_count and shown == shown_count(fates)

    invariant every i in index..line_count {
      if fates[i] == :cut {
        shown >= wishes.limit and every j in 0..i { fates[j] != :supporting }
      }
    }

    if fates[index] == :cut and shown < wishes.limit {
      fates[index] = :supporting
      shown += 1
    }
  }

  fates
}

pub fn shown_count(fates: [Fate]) -> Int {
  claim result == fates.count(fate => fate is not :cut | :unused)

  fates.count(fate => fate.is_shown)
}

spec fn distance(line: Int, selected: Lines) -> Int {
  max(0, max(selected.first - line, line - selected.last))
}

fn fate_without_room(line: Int, wishes: Wishes) -> Fate {
  if wishes.selected.has(line) { return :selected }
  if wishes.added.has(line) { return :added }
  if line < wishes.selected.first and wishes.supporting.has(line) { :cut } else { :unused }
}
