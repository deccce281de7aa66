import test_tabs { BoundingBox, BrowserTab, css, wait }
import ./playing { open_game, seated, spell }

with test_tabs

test "a letter rests under a mouse on its bottom pixel, and takes the click" {
  set_time_limit(120s)
  tab = open_game()
  tab.resize(1280, 800)
  at_rest = tab.bounding_box("Take B")
  expect (at_rest.width, at_rest.height) == (36.0, 36.0)
  tab.point_at("Take B", 18.0, 35.0)
  for _ in 0..10 {
    wait(50ms)
    expect tab.bounding_box("Take B") == at_rest
  }

  tab.pointer_down()
  tab.pointer_up()
  expect seated(tab) == "B"
}

fn covers(now: BoundingBox, before: BoundingBox) -> Bool {
  now.x <= before.x
    and now.y <= before.y
    and now.x + now.width >= before.x + before.width
    and now.y + now.height >= before.y + before.height
}

// The mouse leaves before it lets go, so that nothing is clicked.
fn expect_stays_put(tab: BrowserTab, target: Str) {
  at_rest = tab.bounding_box(target)
  tab.hover(target)
  wait(500ms)
  expect covers(tab.bounding_box(target), at_rest)
  tab.pointer_down()
  wait(500ms)
  expect covers(tab.bounding_box(target), at_rest)
  tab.point_at(css("#time"), 1.0, 1.0)
  tab.pointer_up()
}

// A control that gave up any of its place could slip from under a mouse that was there.
test "no kind of control moves away or shrinks as it's pointed at or pressed" {
  set_time_limit(120s)
  tab = open_game()
  tab.resize(1280, 1000)
  spell(tab, "BARK")
  wait(2s)
  for target in [
    "Take V",
    "Take B",
    "Put back B",
    "Shuffle",
    "Hint (no fare)",
    "Ride",
    "Detectives",
    "The van",
    "Suggest a load (no fare) for the Fishmongers",
    "Next hour",
    css("nav button:first-child"),
    css(".bike", text: "X"),
    css(".crowd.chosen"),
    css(".idle-van"),
  ] {
    expect_stays_put(tab, target)
  }

  tab.click("The van")
  wait(2s)
  for target in ["From Mill", "To Mill", "Take B", "Send the van", css(".sign", text: "Mill")] {
    expect_stays_put(tab, target)
  }
}
