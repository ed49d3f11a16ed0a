// The menu that shows the code's language, whether guessed or chosen, and chooses another.
import ./language { Language }
import ./state

pub view LanguageMenu() {
  <select
    id="language"
    aria-label="Language"
    value={state.code_language}
    on.change={state.set_language(value)}
  >
    for choice in Language.all { <option value={choice.name}>{choice.label}</option> }
  </select>
}
