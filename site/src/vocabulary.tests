// The words that a player would expect the list to have.
import test_tabs
import ./playing { badge, haul, marks, next_hour, open_date, ride, scoreboard }
import ./words

test "FUN and DIRT can be ridden" with test_tabs {
  (date, group, word, fare) =
    each(("2027-02-04", "Cheesemakers", "FUN", "$18"), ("2027-03-24", "Monks", "DIRT", "$20"))
  tab = open_date(date)
  ride(tab, group, word)
  expect scoreboard(tab).starts_with("8 am|{word.size} of ") and scoreboard(tab).ends_with(fare)
}

test "a group with D, U and G isn't impossible" with test_tabs {
  tab = open_date("2027-01-25")
  haul(tab, "Market", "OATF", "Harbor")
  expect marks(tab).contains("Birdwatchers Ready")
  next_hour(tab)
  expect badge(tab, "Birdwatchers") == "Can ride"
  ride(tab, "Birdwatchers", "DUG")
  expect scoreboard(tab).ends_with("|$15")
}

fn missing(wanted: Str) -> List<Text> {
  wanted.upper_ascii()
    .words()
    .list()
    .map(word => Text(word))
    .filter(word => not words.all.has(word))
}

test "the words that players have missed are listed" {
  expect missing("fun dug dirt beings dun elan felts navels solids vends") == []
}
