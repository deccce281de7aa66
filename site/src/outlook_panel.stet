// The outlook, as it's shown on the desk.
import ./outlook { Entry }
import ./state
import ./wording

pub view OutlookPanel() {
  if not state.sent_outlook.is_empty() {
    <section class="outlook" aria-label="Outlook">
      <h2>"Outlook for {wording.clock(state.day.hour + 1)}"</h2>
      <ul>
        for entry in state.sent_outlook { <Row entry={entry}/> }
      </ul>
    </section>
  }
}

view Row(entry: Entry) {
  live request = state.day.groups[entry.id].request

  <li>
    <span class="size">"{@request.size}"</span>
    <strong>{@request.name}</strong>
    <small>{wording.route(@request.from, @request.to)}</small>
    <span
      class="badge"
      class.success={entry.mark == :ready}
      class.warning={entry.mark == :no_docks}
      class.danger={entry.mark == :no_word}
    >
      {wording.mark(entry.mark)}
    </span>
  </li>
}
