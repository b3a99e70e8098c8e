// The two choices that a site's owner has about how it orders.

// Each day, a forecast moves 1/`memory_days` of the way toward the demand, and an order makes up
// 1/`catch_up_days` of the gap, which `share` says in words.
pub table Pace | title: Str | memory_days: Size | catch_up_days: Size | share: Str {
  hasty        | "Hasty"    | 3                 | 2                   | "half"
  usual        | "Usual"    | 5                 | 4                   | "a quarter"
  patient      | "Patient"  | 10                | 8                   | "an eighth"
}

// How many days of demand a site likes to have on its shelves.
pub table Cover | days: Size {
  one_day       | 1
  three_days    | 3
  five_days     | 5
}

pub data Habits { pace: Pace, cover: Cover }

// How every site begins.
pub const first_habits = Habits { pace: :usual, cover: :three_days }

// A choice of one habit, which leaves the other as it is.
pub type Choice = pace(Pace) | cover(Cover)

pub fn Habits.after(self, choice: Choice) -> Habits {
  claim if choice is :pace(pace) { (result.pace, result.cover) == (pace, @cover) }
  claim if choice is :cover(cover) { (result.pace, result.cover) == (@pace, cover) }

  match choice {
    :pace(pace) => Habits { ..self, pace }
    :cover(cover) => Habits { ..self, cover }
  }
}

pub fn Habits.has(self, choice: Choice) -> Bool { @after(choice) == self }

pub fn Choice.words(self) -> Text {
  match self {
    :pace(pace) => "{pace.name} pace"
    :cover(cover) => "{cover.days.with_noun("day's", "days'")} cover"
  }
}
