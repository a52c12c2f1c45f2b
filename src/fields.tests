// The Logon that's widely used as an example of FIX, with its published length and checksum.
const logon =
  "8=FIX.4.2|9=65|35=A|49=SERVER|56=CLIENT|34=177|52=20090107-18:15:16|98=0|108=30|10=062|"

fn verify(line: Str) { split(line).verify() }

test "fields are found with either delimiter, after any prefix" {
  line = each("", "2027-01-08 09:30:00 | in: ") + logon.replace("|", each("|", "\u{1}"))
  fields = split(line)
  fields.verify()
  expect fields.has_value(:sender, "SERVER")
  expect fields.required(:sequence_number, value => value.to_int()) == 177
  expect fields.get(:price) is none
}

test "a message that was changed or cut short is refused" {
  expect verify(logon.replace("177", "178")) fails Problem.wrong_checksum
  expect verify(logon.replace("98=0|", "")) fails Problem.wrong_length
  expect verify(logon.replace("10=062|", "")) fails Problem.cut_short
  expect verify(logon + "32=5|") fails Problem.cut_short
  expect verify(logon + logon) fails Problem.repeated(:body_length)
}

test "a checksum may cover the printed delimiter, or be left out" {
  verify("35=0|10=081|")
  verify("35=0|10=214|")
  verify("35=0|34=2")
}

test "only free text may contain the delimiter" {
  expect split("58=too late|sorry|35=9").has_value(:text, "too late|sorry")
  expect split("32=1|00|35=8") fails Problem.not_fields
  expect split("connection lost") fails Problem.not_fields
}

test "a field that's read has to be there once, and be valid" {
  fields = split("32=1|32=2|38=many|44=")
  expect fields.get(:fill_quantity) fails Problem.repeated(:fill_quantity)
  expect fields.optional(:quantity, value => value.to_int()) fails Problem.invalid(:quantity)
  expect fields.required(:price, value => value.to_int()) fails Problem.missing(:price)
}

test "a message that's cut short is refused even if its sums are ignored" {
  split(logon.replace("SERVER", "HIDDEN NAME")).verify(checks_sums: false)
  expect split(logon.replace("0|10=062|", "")).verify(checks_sums: false) fails Problem.cut_short
}
