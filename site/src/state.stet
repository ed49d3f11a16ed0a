// The page's one draft, and everything that follows from it.
import storage
import widgets/toasts
import ./bodies { Body }
import ./draft { Direction, Draft }
import ./examples { Example }
import ./fitting
import ./guess
import ./language { Language }
import ./message { Wording }
import ./program { Program }
import ./support { Support }

// Each tab keeps its own draft, so that opening a second question doesn't change the first. A new
// tab begins with the one that changed last.
live own = storage.slot("tab-draft", Draft {}, area: :session)
live latest = storage.slot("draft", Draft {})

pub var current = @own.found else @latest.value

// A phone often closes the page while its owner is in the chat app.
task save {
  restart on @current

  // A reload is no change, so it mustn't replace another tab's newer work.
  if @current == @own.value { return }
  @own.set(@current)
  if @current != @latest.value { @latest.set(@current) }
}

pub live has_code = not @current.code.is_blank()

// The code has a value of its own, so that a tap doesn't have the program read again.
live code = @current.code
live guessed_language = guess.language_of(@code)
pub live code_language = @current.language else @guessed_language
pub live program = Program(@code, @code_language)
pub live slip = @program.slip()

live anchor = @current.anchor
pub live ladder = draft.ladder(@program, @anchor)
pub live span = @ladder.get(@current.rung)?.span
pub live selected_lines = @span.map(it => @program.lines_of(it))
pub live gathered = @span.map(it => support.gather(@program, it)) else Support {}
pub live fates = @selected_lines.map(it => @current.fates(@program, it, @gathered)) else []
pub live outgoing = @span.map(it => @current.compose(@program, it, @gathered))

pub live summary =
  "Your message shows {fitting.shown_count(@fates)} of {@fates.size.with_noun("line", "lines")}"

pub fn set_code(text: Str, is_pasted: Bool = false) {
  if text == @current.code { return }

  lent = examples.wording_for(@current.code)
  if is_pasted { @current.paste_code(text, lent) } else { @current.replace_code(text, lent) }

  // An Undo that came now would lose the new code.
  start_over.stop()
}

pub fn set_language(choice: Language) { @current.set_language(choice) }

pub fn confirm_language() { @current.confirm_language(@program) }

pub fn load(example: Example) { @current.load(example.code, example.wording) }

pub fn tap_token(start: Int) { @current.tap_token(@program, start) }

pub fn tap_line_number(line: Int) { @current.tap_line_number(line) }

pub fn move(direction: Direction) { @current.move(@program, direction) }

pub fn extend(is_upward: Bool) { @current.extend(@program, is_upward) }

pub fn go_to_rung(index: Int) {
  if 0 <= index < @ladder.size { @current.rung = index }
}

pub fn deselect() { @current.select(none) }

pub fn reword(wording: Wording) { @current.wording = wording }

pub fn set_limit(limit: Int) { @current.limit = limit }

pub fn make_room() {
  if @selected_lines is some(lines) { @current.make_room(@program, lines, @gathered) }
}

pub fn set_line_shown(line: Int, is_shown: Bool) {
  if is_shown { @current.add_line(@program, line) } else { @current.remove_line(line) }
}

pub fn set_function_shown(body: Body, is_shown: Bool) {
  lines = @selected_lines else return
  if is_shown {
    @current.add_function(@program, lines, @gathered, body)
  } else {
    @current.remove_function(body)
  }
}

pub fn forget_adjustments() { @current.forget_adjustments() }

pub action start_over() {
  restart if running

  before = replace(edit @current, Draft {})
  if await toasts.show_with_button("Cleared.", "Undo") { @current = before }
}
