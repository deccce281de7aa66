// The foot of the open card: each group whose badge or mark its trip would change, and its buttons.
import ./card
import ./enter
import ./state
import ./wording

pub view SendOff(children: view()) {
  // The changes push the buttons down. While there are bikes left to tap, nothing should move.
  task keep_in_view {
    run while card.draft?.is_full() == true

    Window.scroll_into_view(enter.send_button_id)
  }

  <div class="send-off">
    <div class="changes" role="status">
      for change in card.preview?.changes else [] {
        <p class.success={change.to == :ready} class.danger={change.from == :ready}>
          {wording.change(state.day.groups[change.id].request.name, change)}
        </p>
      }
    </div>
    children()
  </div>
}
