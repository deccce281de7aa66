// How well a day has gone.
import ./day { Day }

// The percentage of the day's riders that earns each star.
pub const star_percents = [50, 65, 80]

pub data Score { carried: Int = 0, walked: Int = 0, riders: Int = 0, fares: Int = 0 }

pub fn Score.of(day: Day) -> Score {
  var score = Score {}
  for group in day.groups {
    score.riders += group.request.size
    match group.fate {
      :undecided => {}
      :walked(_) => score.walked += group.request.size
      :rode(_, fare) => {
        score.carried += group.request.size
        score.fares += fare
      }
    }
  }

  score
}

// How many riders have to be carried to reach this percentage.
pub fn Score.goal(self, percent: Int) -> Int { (@riders * percent).ceil_div(100) }

pub fn Score.stars(self) -> Int { star_percents.count(percent => @carried >= @goal(percent)) }

test "a star takes all of its percentage" {
  stars = [0, 50, 51, 65, 66, 80, 81, 101].map(carried => Score { carried, riders: 101 }.stars())
  expect stars == [0, 0, 1, 1, 2, 2, 3, 3]
}
