// What Enter does, and every part that has a hand in it.
//
// Enter sends the open card's trip, as Ride or Send the van does, after a click or a tap in a card
// or on the map, or when no button has the focus. Otherwise it presses the button that has the
// focus, as it must for a player who got there by Tab.
//
// So there are two ways to make Enter send. After a click, `should_send` takes the key for itself.
// The parts from `focus_send_button` on move the focus to the send button, for Enter to press.
import browser
import ./card
import ./draft { Draft }
import ./hour

// The ids of the element that hears the keys, and of the button that sends the trip.
pub const page_id = "game"
pub const send_button_id = "send"

// What a click in a card left the focus on, for as long as it stays there. The player was choosing
// bikes, and not a button for Enter to press. The focus is left there so that Tab goes on from it,
// and so that a phone doesn't scroll while letters are being tapped.
var clicked: Element? = none

// keys.stet asks this of each key that isn't a shortcut.
pub fn should_send(event: KeyEvent) -> Bool {
  // The page counts as a key's target when nothing inside it has the focus. That covers a click on
  // the map, which takes the focus from whatever had it and has nothing of its own to give it to.
  nothing_has_focus = event.target_is_self
  event.key == "Enter" and (nothing_has_focus or @clicked is not none)
}

// A group's card and the van's both call this. A button that's pressed by a key is clicked too, but
// with a count of 0.
pub fn note_click(event: PointerEvent) {
  if event.click_count > 0 { @clicked = document.active_element }
}

// The page calls this whenever something takes the focus, so that Tab ends a click's hold on Enter.
// Coming back from another window gives the same element the focus again, which changes nothing.
pub fn note_focus() {
  if document.active_element != @clicked { @clicked = none }
}

// For a control outside the cards that leaves a trip to be sent, and that Enter would otherwise
// press again. That's Suggest a load, and Next hour when a ready trip holds it up. This also brings
// the card's verdict into view.
pub fn focus_send_button() {
  if card.draft is none { return }
  Window.focus(send_button_id)
  Window.scroll_into_view(send_button_id)
}

// After a letter or a shortcut, Enter should send and not press whichever button was used last.
// While trips are rolling there's no send button, and that one is likely to be Next hour, so the
// focus goes to the page.
pub fn follow_key() {
  if hour.is_rolling { Window.focus(page_id) } else { focus_send_button() }
}

// Ride, or Send the van.
pub view SendButton(draft: Draft, can_go: Bool, children: view(), ...button) {
  // A word is finished when its last seat is filled, so Ride takes the focus. That saves a player
  // who picks letters by Tab from tabbing on to it. A full van may still need its destination.
  is_finished = draft.carrier != :van and draft.is_full()

  <button
    id={send_button_id}
    class.primary={can_go}
    autofocus={is_finished}
    on.click={card.send_draft()}
    ...
  >
    children()
  </button>
}
