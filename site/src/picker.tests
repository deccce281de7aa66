import test_tabs { wait }
import ./playing { open_game, seated }

with test_tabs

test "a letter rests under a mouse on its bottom pixel, and takes the click" {
  set_time_limit(120s)
  tab = open_game()
  tab.resize(1280, 800)
  at_rest = tab.bounding_box("Take B")
  expect (at_rest.width, at_rest.height) == (36.0, 36.0)
  tab.point_at("Take B", 18.0, 35.0)
  for _ in 0..10 {
    wait(50ms)
    expect tab.bounding_box("Take B") == at_rest
  }

  tab.pointer_down()
  tab.pointer_up()
  expect seated(tab) == "B"
}
