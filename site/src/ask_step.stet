// The last step, where the question is worded and the message is sent on its way.
import icons { Icon }
import widgets/toasts
import ./adjust { LengthLimit, LineChooser }
import ./copier { Copier }
import ./message { Message, Wording }
import ./preview { Bubble, Chat }
import ./state

pub view AskStep(sent: Message) {
  var was_refused = false

  action copy_message() {
    skip if running

    @was_refused = await Copier.write(sent.text()) != :copied
    if not @was_refused {
      toasts.show("Copied. Paste it into your chat.", kind: :success)
    }
  }

  <WordingFields/>
  <LengthLimit/>
  <div class="small-screens"><Chat title={state.summary}><Bubble sent={sent}/></Chat></div>
  if not sent.is_fenced() {
    <p class="alert warning">
      "These lines have ``` in them, so the chat won't show them as code."
    </p>
  }

  if @was_refused {
    <label>
      "This browser wouldn't copy it. Select this and copy it yourself."
      <textarea readonly autofocus value={sent.text()}></textarea>
    </label>
  }

  <LineChooser/>
  <div class="dock">
    <div class="dock-buttons">
      <a class="button" href="https://wa.me/?text={sent.text()}" target="_blank" rel="noreferrer">
        <Icon name={icons.send}/>"WhatsApp"
      </a>
      <button class="primary" on.click={copy_message()}>
        <Icon name={icons.clipboard_copy}/>"Copy message"
      </button>
    </div>
  </div>
}

view WordingFields() {
  live words = state.current.wording

  <label>
    "Your question"
    <textarea
      rows="1"
      placeholder="Why is my total always zero?"
      value={@words.question}
      on.input={state.reword(Wording { ..@words, question: value })}
    ></textarea>
  </label>
  <div class="outcomes">
    <label>
      "What you expected"
      <textarea
        rows="1"
        placeholder="It prints 150"
        value={@words.expected}
        on.input={state.reword(Wording { ..@words, expected: value })}
      ></textarea>
    </label>
    <label>
      "What happened"
      <textarea
        rows="1"
        placeholder="It prints 0"
        value={@words.happened}
        on.input={state.reword(Wording { ..@words, happened: value })}
      ></textarea>
    </label>
  </div>
}
