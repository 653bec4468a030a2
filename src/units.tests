test "weights are exact to the gram" {
  expect parse_weight("12.5 kg") == 12_500 and parse_weight("0.001kg") == 1
  expect parse_weight("1000000000 kg") == max_grams
  expect weight_text(12_500) == "12.5 kg" and weight_text(300_000) == "300 kg"
  expect weight_text(0) == "0 kg"
}

test "a weight that would have to be guessed or rounded is refused" {
  text = each("12", "kg", ". kg", "-1 kg", "1e3 kg", "0.0005 kg", "1,5 kg", "1000000000.001 kg")
  expect parse_weight(text) is none
}

test "percentages have two decimals, and stop at 100" {
  expect parse_percent("2.25%") == 225 and parse_percent("100 %") == hundred_percent
  expect parse_percent(each("70", "100.01%", "-5%", "0.001%")) is none
}

test "durations" {
  expect parse_duration("0m") == 0 and parse_duration("90m") == 90
  expect parse_duration("1h30m") == 90 and parse_duration("2d 6h") == 54 * 60
  expect parse_duration(each("", "5", "h", "30m1h", "1h1h", "1.5h", "-1h", "10001d")) is none
  expect parse_duration("9223372036854775807d") is none
  expect duration_text(45) == "45m" and duration_text(90) == "1h30m"
  expect duration_text(30 * 60) == "30h"
}

test "times" {
  expect parse_time("6:30") == 390 and parse_time("00:05+2") == 2 * 1440 + 5
  expect parse_time(each("", "6", "24:00", "06:60", "06:5", "06:30+", "06:30-1", "-6:30")) is none
  expect parse_time("00:00+9223372036854775807") is none
  expect parse_time(each("06:00+0530", "06:00+05:30", "06:00+01", "06:00+00")) is none
  expect parse_time("06:00+0") == 360 and parse_time("06:00+1000") == 1000 * 1440 + 360
  expect time_text(390) == "06:30" and time_text(1440) == "00:00+1"
}

test "what's printed reads back the same" (grams: Grams, minutes: Minutes) {
  expect parse_weight(weight_text(grams)) == grams
  expect parse_duration(duration_text(minutes)) == minutes
  expect parse_time(time_text(minutes)) == minutes
}

type Digit = Int where 0 <= it <= 9
type Digits = List<Digit> where 1 <= it.size <= 4

test "digits after a + are a day exactly when that's how the number is written" (digits: Digits) {
  written = digits.map(digit => "{digit}").join("")
  var days = 0
  for digit in digits { days = days * 10 + digit }

  expected: Time? = if written == "{days}" { days * 1440 + 360 } else { none }
  expect parse_time("06:00+{written}") == expected
}
