// Telling the player who has just walked. A larger screen has toasts. On a phone anything that
// floated would cover bikes or controls, so the notices take their own room on the desk. They stay
// there all hour, so that nothing moves under a finger.
import widgets/toasts
import ./screen
import ./state
import ./wording

live sentences = wording.walking_notices(state.day)

// This is chosen as each hour ends, so there are no notices after a reload.
var are_on_desk = false

pub fn announce() {
  @are_on_desk = screen.is_phone()
  if not @are_on_desk {
    for sentence in @sentences { toasts.show(sentence) }
  }
}

pub view Notices() {
  <div class="notices" role="status">
    if @are_on_desk {
      for sentence in @sentences { <p>{sentence}</p> }
    }
  </div>
}
