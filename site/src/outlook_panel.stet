// The outlook, as it's shown on the desk.
import icons { Icon }
import ./badge { Badge }
import ./card
import ./enter
import ./hints
import ./hour
import ./outlook { Entry }
import ./state
import ./wording

pub view OutlookPanel() {
  live entries = card.preview?.outlook else state.sent_outlook

  if not @entries.is_empty() {
    <section class="outlook" class.previewing={card.preview is not none} aria-label="Outlook">
      <h2>
        "Outlook for {wording.clock(state.day.hour + 1)}"
        if card.preview is not none {
          <b>
            ", as if this {if card.draft?.carrier == :van { "load" } else { "ride" }} had been sent"
          </b>
        }
      </h2>
      <ul>
        for entry in @entries { <Row entry={entry}/> }
      </ul>
    </section>
  }
}

view Row(entry: Entry) {
  live request = state.day.groups[entry.id].request

  fn suggest_load() {
    if hints.suggest_load(entry.id) { return enter.focus_send_button() }
    Window.scroll_into_view("answer-{entry.id}")
  }

  <li>
    <span class="size">"{@request.size}"</span>
    <strong>{@request.name}</strong>
    <small>{wording.route(@request.from, @request.to)}</small>
    <Badge standing={entry.mark} label={wording.mark(entry.mark)}/>
    if hints.can_suggest_load(entry.id) {
      <button
        class="ghost small"
        aria-label="Suggest a load (no fare) for the {@request.name}"
        disabled={hour.is_rolling}
        on.click={suggest_load()}
      >
        <Icon name={icons.lightbulb}/>"Suggest a load (no fare)"
      </button>
      <p id="answer-{entry.id}" class="answer danger" role="status">
        if hints.beyond_help.has(entry.id) { "No van load can get them ready." }
      </p>
    }
  </li>
}
