// Ways for a test to run the whole tool on some logs, and the messages that many tests begin with.
import server/scenarios { CommandResult, run_command, write_file }
import ./main { with_tool }
import ./samples { from_firm, line }
import ./wires { Wire }

pub fn run(microwave: [Text], fiber: [Text], options: Str = "") -> CommandResult {
  write_file("m.log", microwave.join("\n"))
  write_file("f.log", fiber.join("\r\n"))
  run_command("m.log f.log {options}")
}

const golden = embed "../golden/"

fn golden_file(name: Str) -> Text {
  file = golden.first_where(each => each.0 == name) else panic("golden/ has that file")
  file.1.utf8_lossy()
}

// Runs the logs with that name in golden/, and their statement if they have one.
pub fn expect_golden_report(name: Str, exit_code: u8, options: Str = "") {
  with_tool(() => {
    write_file("m.log", golden_file("{name}.microwave.log"))
    write_file("f.log", golden_file("{name}.fiber.log"))
    var command = "{options} m.log f.log"
    if golden.any(file => file.0 == "{name}.trades.csv") {
      write_file("trades.csv", golden_file("{name}.trades.csv"))
      command = "--statement trades.csv {command}"
    }

    expect run_command(command)
      == CommandResult { exit_code, stdout: golden_file("{name}.report.txt") }
  })
}

// The only order ends like this, and nothing is flagged.
pub fn expect_sound(microwave: [Text], fiber: [Text], final: Str) {
  with_tool(() => {
    result = run(microwave, fiber)
    expect result.stdout.contains("  final: {final}\n\nOrders: 1\n") and result.exit_code == 0
  })
}

// Each side numbers its own messages, and each is sent a second after the one before.
fn log_of(bodies: [Str]) -> List<Text> {
  var wire = Wire.new(0)
  for at, body in bodies { wire.add(body, at + 1) }
  wire.lines
}

// The first line of each history.
pub fn expect_headings(bodies: [Str], headings: [Str]) {
  with_tool(() => {
    output = run(log_of(bodies), []).stdout
    expect output.lines().filter(text => text.starts_with("Order ")) == headings
  })
}

pub const new_order = "35=D|11=A|54=1|55=ACME|38=100|44=10"
pub const acceptance = "35=8|11=A|37=X|150=0|17=K|38=100|14=0|151=100"
pub const fill = "35=8|11=A|37=X|150=F|17=E1|32=30|31=10|14=30|151=70"
pub const placed: List<Text> = [line(1, 0, new_order), line(1, 1, acceptance)]

pub const amended_to_b = [
  new_order,
  acceptance,
  "35=G|11=B|41=A|38=100|44=11",
  "35=8|11=B|41=A|37=X|17=L|150=5",
]

pub const bolt_as_b = "35=D|11=B|54=2|55=BOLT|38=100|44=7"

pub fn correction(id: Str, quantity: Int) -> Text {
  "35=8|11=A|150=G|17={id}|19=E1|32={quantity}|31=10|14={quantity}"
}

pub fn both_ways(number: Int, second: Int, body: Str) -> List<Text> {
  [from_firm(number, second, body), line(number, second, body)]
}
