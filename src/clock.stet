// Times of the service day, and the lengths of time between them, in whole seconds.

const hour = 3600
pub const day = 24 * hour

// Seconds from the midnight that starts the service day. The range holds any two-digit hour, and
// half a day on either side.
pub type Time = Int where -12 * hour <= it <= 112 * hour
pub type WrittenTime = Int where 0 <= it < 100 * hour

// Reads H:MM or H:MM:SS. As in GTFS, the hours go on past 23 for a trip that runs after midnight.
pub fn parse(text: Str) -> WrittenTime? {
  (hours, rest) = text.cut(':')
  (minutes, seconds) = (try rest).cut(':')
  if hours.size > 2 { return none }

  whole_hours = try hours.parse_digits(10)
  whole_minutes = try sixtieths(minutes)
  WrittenTime.of(whole_hours * hour + whole_minutes * 60 + try sixtieths(seconds else "00"))
}

fn sixtieths(digits: Str) -> Int? {
  number = try digits.parse_digits(10)
  if digits.size == 2 and number < 60 { number } else { none }
}

test parse {
  "7:05"       => 25500
  "07:05:09"   => 25509
  "25:00:00"   => 90000
  "7"          => none
  "7:5"        => none
  "7:60"       => none
  "7:05:"      => none
  "-1:00"      => none
  "100:00"     => none
  "7:05:09:01" => none
}

// A tracker may write 00:10 where the timetable has 24:10, so a time is taken to be on whichever
// day puts it nearest to when it was due.
pub fn on_nearest_day(time: WrittenTime, due: WrittenTime) -> Time {
  due + (time - due + day / 2).floor_mod(day) - day / 2
}

expect on_nearest_day(600, 86700) == 87000
expect on_nearest_day(86340, 120) == -60
expect on_nearest_day(25500, 25200) == 25500

// Writes a time of day as HH:MM:SS.
pub fn show(time: Time) -> Text {
  seconds = if time < 0 { time + day } else { time }
  "{(seconds / hour).zero_pad(2)}:{(seconds / 60 % 60).zero_pad(2)}:{(seconds % 60).zero_pad(2)}"
}

expect show(25509) == "07:05:09"
expect show(-60) == "23:59:00"

// Writes a length of time as 45s or 8m05s, so that it can't be taken for a time of day.
pub fn show_length(seconds: Size) -> Text {
  if seconds < 60 { "{seconds}s" } else { "{seconds / 60}m{(seconds % 60).zero_pad(2)}s" }
}

expect show_length(45) == "45s" and show_length(485) == "8m05s"

test "a time reads back as it was written" (time: WrittenTime) { expect parse(show(time)) == time }
