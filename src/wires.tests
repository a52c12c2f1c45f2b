// A link with a session of its own, which numbers the messages that a test sends on it.
import ./market { Sent }
import ./samples { from_firm, is_from_firm, line }

// `numbers` has the exchange's last, and then the firm's.
pub data Wire { lines: List<Text> = [], numbers: [Int; 2] = [0, 0] }

// Both sides have logged on.
pub fn Wire.new(second: Int) -> Wire {
  var wire = Wire {}
  wire.add_from_firm("35=A", second)
  wire.add("35=A", second)
  wire
}

pub fn Wire.add(edit self, fields: Str, second: Int) {
  number = @take_number(is_from_firm(fields))
  @lines.push(line(number, second, fields))
}

pub fn Wire.add_from_firm(edit self, fields: Str, second: Int) {
  number = @take_number(is_firms: true)
  @lines.push(from_firm(number, second, fields))
}

pub fn Wire.send(edit self, sent: Sent, second: Int, more_fields: Str = "") {
  @add("{sent.fields}{more_fields}", second)
}

// Loses a message from the exchange, and shows that with a heartbeat.
pub fn Wire.lose(edit self, second: Int) {
  _ = @take_number(is_firms: false)
  @add("35=0", second)
}

// Uses up a side's next number.
pub fn Wire.take_number(edit self, is_firms: Bool) -> Int {
  @numbers[Int(is_firms)] += 1
  @numbers[Int(is_firms)]
}

// The number of the firm's last message.
pub fn Wire.firm_number(self) -> Int { @numbers[1] }
