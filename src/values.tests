test "a quantity is an exact whole number" {
  expect parse_quantity(each("100", "0100", "100.", "100.000")) == 100
  expect parse_quantity("9007199254740993") == 9_007_199_254_740_993
  expect parse_quantity(each("100.5", "-1", "+1", "1e3", "", ".0", "9223372036854775808")) is none
}

test "every quantity reads back" (quantity: Quantity) {
  expect parse_quantity("{quantity}") == quantity
}

fn price_text(value: Str) -> Text? { parse_price(value)?.text }

test "equal prices have one spelling" {
  expect price_text(each("10.5", "010.50", "10.5000")) == "10.50"
  expect price_text(each("0", "-0.0", ".0", "0.")) == "0.00"
  expect price_text("-.000000000000000000001") == "-0.000000000000000000001"
  expect price_text("100") == "100.00"
  expect price_text(each("", ".", "-", "--1", "1.2.3", "1,5")) is none
}

fn time_text(value: Str) -> Text? { parse_time(value).map(read => read.text()) }

test "times keep their precision" {
  expect time_text("20270108-09:30:05") == "2027-01-08 09:30:05.000"
  expect time_text("20270108-09:30:05.00012") == "2027-01-08 09:30:05.000120"
  expect time_text("99991231-23:59:60.999999999999") == "9999-12-31 23:59:60.999999999999"
  expect time_text(each("20270230-09:30:05", "20270108-24:00:00", "20270108-09:30:60")) is none
  expect time_text(each("", "20270108-09:30:05.", "20270108-09:30:05.0000000000000")) is none
}

test "times sort in order" {
  times = [
    "20261231-23:59:59.9", "20261231-23:59:60", "20270101-00:00:00.05", "20270101-00:00:00.1",
  ].filter_map(value => parse_time(value))
  expect times.size == 4 and times.is_sorted()
}

test "no time is outside earliest and latest" {
  time = parse_time(each("00000101-00:00:00", "99991231-23:59:60.999999999999"))
  expect time is some(read) and earliest < read < latest
}

test "a time is over a minute later by as little as a picosecond, and across midnight" {
  (earlier, later, is_over) = each(
    ("20270108-09:30:00.5", "20270108-09:31:00.5", false),
    ("20270108-09:30:00.5", "20270108-09:31:00.500000000001", true),
    ("20270108-09:30:00.5", "20270108-09:31:01.4", true),
    ("20270108-23:59:30", "20270109-00:00:30", false),
    ("20270108-23:59:30", "20270109-00:00:31", true),
    ("20270109-09:30:00", "20270108-09:35:00", false),
  )

  (some(first), some(second)) = (parse_time(earlier), parse_time(later)) else panic("they're times")
  expect second.is_over(60, after: first) == is_over
}
