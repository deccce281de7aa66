// The two kinds of small screen. A style sheet can't give a media query a name, so the sheets write
// these out again. Every copy has to agree with this file, and screen.tests checks that it does.

// The desk goes under the map.
const narrow = "(max-width: 56rem) and (orientation: portrait), (max-width: 36rem)"

// The desk scrolls as a whole, since there's no room to keep the score and the outlook in place.
const short = "(max-height: 36rem)"

const phone = narrow + ", " + short

// Whether the screen is as small as a phone's, either way up.
pub fn is_phone() -> Bool { Window.matches_media(phone) }
