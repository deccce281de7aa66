// Who has just walked, for a phone. Anything that floated there would cover bikes or controls, so
// these take their own room on the desk. They stay all hour, so that nothing moves under a finger.
import ./state

pub view Notices() {
  <div class="notices" role="status">
    if state.is_phone {
      for notice in state.walking_notices { <p>{notice}</p> }
    }
  </div>
}
