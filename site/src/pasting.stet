// Tells a paste from typing, and another program from a change to the same one.

// This takes what the browser says of an edit. A phone's keyboard pastes from its own clipboard as
// if it were typing, but no key types two lines.
pub fn is_paste(input_type: Str, inserted: Str) -> Bool {
  input_type.starts_with("insertFrom") or inserted.trim().has('\n')
}

test is_paste {
  "insertFromPaste", "a"      => true
  "insertFromDrop", "a"       => true
  "insertText", "a;\nb;"      => true
  "insertText", "total "      => false
  "insertText", "\n  "        => false
  "deleteContentBackward", "" => false
}

// Whether over half of the nonblank lines are gone. One that's only moved or indented isn't.
pub fn replaces_most(before: Str, after: Str) -> Bool {
  claim if is_all_replaced(before, after) { result }

  var unmatched = Map<Text, Int>()
  for line in after.lines() {
    invariant every text, _ in unmatched {
      any it in after.lines() { it.trim() == text }
    }

    unmatched.get_or_insert(line.trim(), 0) += 1
  }

  written = before.lines().filter(line => not line.is_blank())
  var kept = 0
  for line in written {
    invariant every text, _ in unmatched {
      any it in after.lines() { it.trim() == text }
    }

    invariant if is_all_replaced(before, after) { kept == 0 }

    if edit unmatched.get(line.trim()) is some(count) and count > 0 {
      count -= 1
      kept += 1
    }
  }

  written.size - kept > kept
}

pub spec fn is_all_replaced(before: Str, after: Str) -> Bool {
  before.lines().any(line => not line.is_blank()) and every a in before.lines() {
    every b in after.lines() { a.is_blank() or a.trim() != b.trim() }
  }
}
