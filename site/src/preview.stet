// The message as it will look in the chat.
import ./message { Message }

pub view Bubble(sent: Message) {
  <div class="bubble">
    for index, words in sent.heading key index { <p>{words}</p> }
    <div class="excerpt">
      for printed in sent.rows key printed.row.first() {
        <div
          class="excerpt-row"
          class.gap={printed.row is :gap(_, _)}
          class.selected={printed.row is :line(_, _, true)}
        >
          <span class="margin">{printed.margin}</span>
          <span>{printed.text}</span>
        </div>
      }
    </div>
  </div>
}

pub view Chat(title: Str, children: view()) {
  <section class="chat" aria-label={title}>
    <h2>{title}</h2>
    children()
  </section>
}
