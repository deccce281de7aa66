// How well a day has gone.
import ./day { Day, Group }

// The percentage of the day's riders that earns each star.
pub const star_percents = [50, 65, 80]

pub data Score { carried: Int = 0, walked: Int = 0, riders: Int = 0, fares: Int = 0 }

pub fn Score.of(day: Day) -> Score {
  claim adds_up(result, day.groups)

  var score = Score {}
  for group in day.groups {
    score.riders += group.request.size
    match group.fate {
      :undecided => {}
      :walked(_) => score.walked += group.request.size
      :rode(_, fare) => {
        score.carried += group.request.size
        score.fares += fare
      }
    }
  }

  score
}

spec fn adds_up(score: Score, groups: [Group]) -> Bool {
  score.riders == groups.sum(group => group.request.size)
    and score.carried
      == groups.sum(group => if group.fate is :rode(_, _) { group.request.size } else { 0 })
    and score.walked
      == groups.sum(group => if group.fate is :walked(_) { group.request.size } else { 0 })
    and score.fares == groups.sum(group => if group.fate is :rode(_, fare) { fare } else { 0 })
}

// How many riders have to be carried to reach this percentage.
pub fn Score.goal(self, percent: Int) -> Int { (@riders * percent).ceil_div(100) }

pub fn Score.stars(self) -> Int {
  claim result == [50, 65, 80].count(percent => 100 * @carried >= percent * @riders)

  star_percents.count(percent => @carried >= @goal(percent))
}

test "a star takes all of its percentage" {
  stars = [0, 50, 51, 65, 66, 80, 81, 101].map(carried => Score { carried, riders: 101 }.stars())
  expect stars == [0, 0, 1, 1, 2, 2, 3, 3]
}
