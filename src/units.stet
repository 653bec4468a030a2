// Weights, percentages and times, as the manager writes and reads them. All are whole numbers of a
// small unit, so that totals are exact.
import decimal

// A million tonnes. The limit keeps every product of a weight and a percentage inside an Int.
pub const max_grams = 1_000_000_000_000
pub type Grams = Int where 0 <= it <= max_grams

// The smallest weight that the factory's scales can tell apart.
pub type Graduation = Int where 1 <= it <= max_grams

// Percentages are counted in hundredths of a percent.
pub const hundred_percent = 10_000
pub type Percent = Int where 0 <= it <= hundred_percent

pub const minutes_per_day = 24 * 60

// A length of time as it's written in a net or an intake, which is at most 10,000 days.
pub type Minutes = Int where 0 <= it <= 10_000 * minutes_per_day

// Minutes since the midnight that begins the intake day. Leaf may have been plucked before then.
pub type Time = Int

// Whether `time` is `from` or later, and before `until` if there is one.
pub spec fn is_between(from: Time, time: Time, until: Time?) -> Bool {
  from <= time and if until is some(end) { time < end }
}

// Reads digits with at most `places` decimals. Unlike `decimal.read`, it takes no sign or exponent.
fn parse_decimal(text: Str, places: Int) -> Int? {
  if not text.bytes.all(byte => byte.is_digit() or byte == '.') { return none }
  decimal.read(text, places)
}

// Reads a number of kilograms without its unit, such as "12.5".
pub fn parse_kilograms(text: Str) -> Grams? { Grams.of(try parse_decimal(text, 3)) }

// Reads "12.5 kg" or "12.5kg".
pub fn parse_weight(text: Str) -> Grams? {
  parse_kilograms((try text.strip_suffix("kg")).trim_end())
}

// Reads "70%" or "2.25%".
pub fn parse_percent(text: Str) -> Percent? {
  Percent.of(try parse_decimal((try text.strip_suffix("%")).trim_end(), 2))
}

table TimeUnit | letter: Str | minutes: Int {
  day          | "d"         | minutes_per_day
  hour         | "h"         | 60
  minute       | "m"         | 1
}

// Reads days, hours and minutes in that order, such as "45m", "1h30m" or "2d 6h".
pub fn parse_duration(text: Str) -> Minutes? {
  if text.is_empty() { return none }

  var rest = text, total = 0
  for unit in TimeUnit.all {
    (digits, some(after)) = rest.cut_text(unit.letter) else continue
    count = try Minutes.of(try digits.parse_digits(10))
    total += count * unit.minutes
    rest = after.trim_start()
  }

  if rest.is_empty() { Minutes.of(total) } else { none }
}

// Reads "06:30" on the intake day, or "06:30+1" on the day after. A day has no leading zero, so
// that a time zone such as "+0530" isn't taken for one.
pub fn parse_time(text: Str) -> Time? {
  (clock, days_text) = text.cut('+')
  (hours_text, some(minutes_text)) = clock.cut(':') else return none
  day_digits = days_text else "0"
  if day_digits.starts_with("0") and day_digits != "0" { return none }

  days = try Minutes.of(try day_digits.parse_digits(10))
  hours = try hours_text.parse_digits(10)
  minutes = try minutes_text.parse_digits(10)
  if hours_text.size > 2 or minutes_text.size != 2 or hours > 23 or minutes > 59 { return none }

  try Minutes.of(days * minutes_per_day + hours * 60 + minutes)
}

pub fn weight_text(grams: Int) -> Text { "{decimal.text(grams, 3).without_trailing_zeros()} kg" }

// Days are left out, since withering and leaf age are spoken of in hours.
pub fn duration_text(minutes: Int) -> Text {
  if minutes < 60 { return "{minutes}m" }
  if minutes % 60 == 0 { "{minutes / 60}h" } else { "{minutes / 60}h{minutes % 60}m" }
}

pub fn time_text(time: Time) -> Text {
  require time >= 0

  days = time / minutes_per_day
  clock = "{(time / 60 % 24).zero_pad(2)}:{(time % 60).zero_pad(2)}"
  if days == 0 { clock } else { "{clock}+{days}" }
}
