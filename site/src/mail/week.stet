// The calendar. You leave on the morning of Monday the 12th, and are back a week later.
import ./message { Time }

pub const days_away = 7

pub table Day | label: Str {
  monday      | "Monday"
  tuesday     | "Tuesday"
  wednesday   | "Wednesday"
  thursday    | "Thursday"
  friday      | "Friday"
  saturday    | "Saturday"
  sunday      | "Sunday"
}

// No more mail is sent once you're back in your chair.
pub const back_at_desk = Time { day: days_away, minute: 9 * 60 }

pub fn time_on(day: Day, hour: Size, minute: Size) -> Time {
  Time { day: Int(day), minute: hour * 60 + minute }
}

pub fn weekday(day: Size) -> Str { Day.all[day % Day.all.size].label }

pub fn short_weekday(day: Size) -> Str { weekday(day)[..3] }

pub fn date(day: Size) -> Int { 12 + day }

// Every date from the 12th to the 19th ends in "th".
pub fn long_date(day: Size) -> Text { "{weekday(day)} the {date(day)}th" }

pub fn clock(time: Time) -> Text { "{time.minute / 60}:{(time.minute % 60).zero_pad(2)}" }

expect clock(time_on(:friday, 9, 5)) == "9:05"
expect (weekday(days_away), date(days_away)) == ("Monday", 19)
expect (long_date(1), short_weekday(2)) == ("Tuesday the 13th", "Wed")
