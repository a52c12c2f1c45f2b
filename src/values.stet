// The values that FIX fields hold. Each parser returns none for anything that isn't exactly one.
import time

pub type Quantity = Int where it >= 0

// FIX writes a quantity as a decimal, so "100.00" is whole. "100.5" is refused and never rounded.
pub fn parse_quantity(value: [u8]) -> Quantity? {
  (whole, fraction) = value.cut('.')
  if fraction is some(digits) and digits.any(digit => digit != '0') { return none }
  Quantity.of(try whole.parse_digits(10))
}

// Prices are compared and printed but never added, so they're kept as text, with all their digits.
// Equal prices have equal text.
pub type Price { pub readonly text: Text }

pub fn parse_price(value: [u8]) -> Price? {
  text = try value.utf8()
  (whole, after_point) = text.trim_prefix("-").cut('.')
  fraction = after_point else ""
  if whole.is_empty() and fraction.is_empty() { return none }
  if not (is_digits(whole) and is_digits(fraction)) { return none }

  units = whole[whole.skip(0, "0")..].pad_start(1, '0')
  places = fraction[..(fraction.bytes.find_last_where(digit => digit != '0') else -1) + 1]
  is_negative = text.starts_with("-") and (units != "0" or not places.is_empty())
  sign = if is_negative { "-" } else { "" }
  Price { text: "{sign}{units}.{places.pad_end(2, '0')}" }
}

fn is_digits(text: [u8]) -> Bool { text.all(byte => byte.is_digit()) }

// A UTC time. Unlike a Moment, it has room for FIX's picoseconds and leap seconds.
pub data Time { day: time.DayNumber, second: Int, picosecond: Int }

pub Time is Ordered

// These are before and after every time that can be read.
pub const earliest = Time { day: -719_528, second: -1, picosecond: 0 }
pub const latest = Time { day: 2_932_896, second: 86_401, picosecond: 0 }

// Whether it's more than that many seconds after the other time. A leap second isn't counted.
pub fn Time.is_over(self, seconds: Int, after: Time) -> Bool {
  whole = (@day - after.day) * 86_400 + @second - after.second
  (whole, @picosecond) > (seconds, after.picosecond)
}

const picosecond_digits = 12

// Reads YYYYMMDD-HH:MM:SS, with an optional fraction.
pub fn parse_time(value: [u8]) -> Time? {
  (whole, fraction) = value.cut('.')
  if whole.size != 17 or whole[8] != '-' or whole[11] != ':' or whole[14] != ':' { return none }
  date = try time.Date.of(
    try whole[..4].parse_digits(10),
    try whole[4..6].parse_digits(10),
    try whole[6..8].parse_digits(10),
  )

  hour = try whole[9..11].parse_digits(10)
  minute = try whole[12..14].parse_digits(10)
  second = try whole[15..].parse_digits(10)
  is_leap_second = hour == 23 and minute == 59 and second == 60
  if hour > 23 or minute > 59 or (second > 59 and not is_leap_second) { return none }
  Time {
    day: date.day_number(),
    second: hour * 3600 + minute * 60 + second,
    picosecond: if fraction is some(digits) { try parse_fraction(digits) } else { 0 },
  }
}

fn parse_fraction(digits: [u8]) -> Int? {
  if digits.size > picosecond_digits { return none }
  (try digits.parse_digits(10)) * 10.pow(picosecond_digits - digits.size)
}

// Shows milliseconds, and finer groups of three digits where they aren't zero.
pub fn Time.text(self) -> Text {
  minutes = min(@second / 60, 24 * 60 - 1)  // A leap second belongs to the day's last minute.
  var fraction = @picosecond.zero_pad(picosecond_digits)
  while fraction.size > 3 and fraction.ends_with("000") { fraction.truncate(fraction.size - 3) }
  hour_and_minute = "{(minutes / 60).zero_pad(2)}:{(minutes % 60).zero_pad(2)}"
  second = (@second - minutes * 60).zero_pad(2)
  "{time.Date.from_day_number(@day)} {hour_and_minute}:{second}.{fraction}"
}
