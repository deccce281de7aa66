// What's said about a day once it's over.
import ./day { Day, Group }
import ./fares
import ./game { Deal }
import ./score { Score }
import ./wording

pub const title = "All the Vowels Roll Downhill"

pub fn deal_name(deal: Deal) -> Text {
  match deal {
    :daily(date) => "{date}"
    :practice(number) => "practice day {number}"
  }
}

pub table headline(stars: Int) -> Str {
  0    => "A good day for walking"
  1    => "The wheels kept turning"
  2    => "The town is talking about you"
  else => "Letter perfect"
}

pub fn stars(count: Int) -> Text { "★".repeat(count) + "☆".repeat(3 - count) }

// The word that earned the most, and its fare. A hinted word earned nothing, so it doesn't count.
pub fn best_ride(day: Day) -> (Text, Int)? {
  rides = day.groups.filter_map(group => if group.fate is :rode(word, fare) and fare > 0 {
    (word, fare)
  } else {
    none
  })

  rides.max_by(ride => ride.1)
}

pub fn summit_leftovers(day: Day) -> Text {
  rack = day.fleet.rack(:summit).sorted()
  if rack.is_empty() { "Nothing at all" } else { wording.comma_separated(rack) }
}

pub fn harbor_vowels(day: Day) -> Text {
  in_all = day.fleet.bikes.count(bike => fares.is_vowel(bike.letter))
  "{day.fleet.rack(:harbor).count(fares.is_vowel)} of {in_all}"
}

// A result to send to a friend. It has a square for each group, and gives no words away.
pub fn to_share(deal: Deal, day: Day) -> Text {
  score = Score.of(day)
  squares = day.groups.chunks(13).list().map(row => row.map(square).join("")).join("\n")
  "{title}, {deal_name(deal)}\n"
    + "{stars(score.stars())} {score.carried} of {score.riders} riders, ${score.fares.with_commas()}\n{squares}"
}

fn square(group: Group) -> Text {
  if group.fate is not :rode(_, _) { "⬜" } else if group.has_hint { "🟨" } else { "🟩" }
}
