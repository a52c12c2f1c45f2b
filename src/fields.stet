// Splits a line of a log into its numbered fields, and checks that the line arrived whole.

const soh: u8 = 1

// The FIX fields that this program reads.
pub table Tag     | number: Int | title: Str {
  body_length     | 9           | "BodyLength"
  checksum        | 10          | "CheckSum"
  client_id       | 11          | "ClOrdID"
  filled          | 14          | "CumQty"
  execution_id    | 17          | "ExecID"
  target_id       | 19          | "ExecRefID"
  transaction     | 20          | "ExecTransType"
  fill_price      | 31          | "LastPx"
  fill_quantity   | 32          | "LastQty"
  sequence_number | 34          | "MsgSeqNum"
  message_type    | 35          | "MsgType"
  next_number     | 36          | "NewSeqNo"
  exchange_id     | 37          | "OrderID"
  quantity        | 38          | "OrderQty"
  order_status    | 39          | "OrdStatus"
  order_type      | 40          | "OrdType"
  previous_id     | 41          | "OrigClOrdID"
  poss_dup        | 43          | "PossDupFlag"
  price           | 44          | "Price"
  rejected_number | 45          | "RefSeqNum"
  sender          | 49          | "SenderCompID"
  sent            | 52          | "SendingTime"
  side            | 54          | "Side"
  symbol          | 55          | "Symbol"
  receiver        | 56          | "TargetCompID"
  text            | 58          | "Text"
  happened        | 60          | "TransactTime"
  poss_resend     | 97          | "PossResend"
  reject_reason   | 103         | "OrdRejReason"
  first_sent      | 122         | "OrigSendingTime"
  is_gap_fill     | 123         | "GapFillFlag"
  execution_type  | 150         | "ExecType"
  open            | 151         | "LeavesQty"
}

// Why a line can't be used.
pub type Problem =
  | not_fields
  | cut_short
  | wrong_length
  | wrong_checksum
  | missing(Tag)
  | repeated(Tag)
  | invalid(Tag)

pub fn Problem.description(self) -> Text {
  match self {
    :not_fields => "it isn't a list of tag=value fields"
    :cut_short => "it doesn't end with its CheckSum (10)"
    :wrong_length => "its BodyLength (9) is wrong"
    :wrong_checksum => "its CheckSum (10) is wrong"
    :missing(tag) => "it has no {tag.title} ({tag.number})"
    :repeated(tag) => "it has more than one {tag.title} ({tag.number})"
    :invalid(tag) => "its {tag.title} ({tag.number}) isn't valid"
  }
}

// Positions in the message: the tag begins at `start`, and the delimiter is at `end`.
type Field { number: Int, start: Int, value_start: Int, end: Int }

pub type Fields { message: [u8], delimiter: u8, all: List<Field> }

// Text, RawData and EncodedText may contain the delimiter.
fn is_free_text(field: Field) -> Bool { field.number is 58 | 96 | 355 }

// Anything before "8=FIX", such as the logger's own timestamp, is left out.
pub fn split(line: [u8]) -> Fields {
  message = line[(line.find_bytes("8=FIX") else 0)..].trim()
  delimiter = delimiter_of(message)
  var all = List<Field>(), start = 0
  while start < message.size {
    end = start + message[start..].find_or_end(delimiter)
    (tag, value) = message[start..end].cut('=')
    if value is not none and tag.parse_digits(10) is some(number) {
      all.push(Field { number, start, value_start: start + tag.size + 1, end })
    } else if edit all.last() is some(previous) and is_free_text(previous) {
      previous.end = end
    } else {
      fail Problem.not_fields
    }

    start = end + 1
  }

  Fields { message, delimiter, all }
}

fn delimiter_of(message: [u8]) -> u8 {
  if message.has(soh) { soh } else { '|' }
}

// What a field seems to hold, in a line that can't be read as a whole.
pub fn salvage<T: Owned>(line: [u8], tag: Tag, parse: fn([u8]) -> T?) -> T? {
  for field in line.split(delimiter_of(line)) {
    (name, value) = field.cut('=')
    if name.parse_digits(10) == tag.number { return parse(try value) }
  }

  none
}

fn Fields.find(self, tag: Tag) -> Field? {
  number = tag.number
  at = try @all.find_where(field => field.number == number)
  if @all[at + 1..].any(field => field.number == number) { fail Problem.repeated(tag) }
  @all[at]
}

// An empty value counts as none.
pub fn Fields.get(self, tag: Tag) -> [u8]? {
  field = try @find(tag)
  if field.value_start == field.end { none } else { @message[field.value_start..field.end] }
}

pub fn Fields.has(self, tag: Tag) -> Bool {
  @all.any(field => field.number == tag.number and field.value_start < field.end)
}

pub fn Fields.has_value(self, tag: Tag, expected: Str) -> Bool {
  @get(tag) is some(value) and value == expected.bytes
}

// Returns none if the field is absent, and fails if it's there but `parse` refuses it.
pub fn Fields.optional<T: Owned>(self, tag: Tag, parse: fn([u8]) -> T?) -> T? {
  value = try @get(tag)
  parsed = parse(value) else fail Problem.invalid(tag)
  parsed
}

pub fn Fields.required<T: Owned>(self, tag: Tag, parse: fn([u8]) -> T?) -> T {
  @optional(tag, parse) else fail Problem.missing(tag)
}

// Fails if the message doesn't match its own length and checksum. Some loggers leave both out.
// Without `checks_sums`, it only has to reach its end.
pub fn Fields.verify(self, checks_sums: Bool = true) {
  length = @find(:body_length)
  checksum = @find(:checksum)
  if length is none and checksum is none { return }
  trailer = checksum else fail Problem.cut_short
  if @all.last() != trailer { fail Problem.cut_short }
  if not checks_sums { return }
  if length is some(field) and @number_in(field) != trailer.start - (field.end + 1) {
    fail Problem.wrong_length
  }

  // A logger that prints "|" for SOH may have summed either one.
  as_written = @message[..trailer.start].sum(byte => Int(byte))
  as_sent = as_written - (@all.size - 1) * Int(@delimiter - soh)
  stated = @number_in(trailer)
  if stated != as_sent % 256 and stated != as_written % 256 { fail Problem.wrong_checksum }
}

fn Fields.number_in(self, field: Field) -> Int? { @message[field.value_start..field.end].to_int() }
