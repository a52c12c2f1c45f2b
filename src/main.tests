// These tests run the real main on a simulated machine. They cover the command itself, and rules/
// has a file of such tests for each of its rules.
import server/scenarios { CommandResult, run_command, start_command, write_file }
import ./tool { run }
import ./trading_day

// Other test files start the tool through this, as only this one can see main.
pub fn with_tool(scene: fn()) { scenarios.run(main, autostart: false, scene) }

test "empty logs mean exit code 0, and a missing log or a wrong command line means 2"
    with scenarios {
  with_tool(() => {
    empty = run([], [])
    expect empty.exit_code == 0 and empty.stdout.starts_with("Orders: 0\n")
    expect run_command(each("m.log x", "x f.log"))
      == CommandResult { exit_code: 2, stderr: "orderlog: \"x\": no such file or folder\n" }
    expect run_command("m.log").exit_code == 2
    expect run_command("--help").stdout.contains("usage")
  })
}

test "a reader that goes away ends the tool with 141" with scenarios {
  with_tool(() => {
    write_file("empty", "")
    process = start_command("empty empty")
    process.close_output()
    expect process.wait_for_exit(1m) == 141
  })
}

const example_microwave: [u8] = embed "../examples/microwave.log"
const example_fiber: [u8] = embed "../examples/fiber.log"
const example_report: [u8] = embed "../examples/report.txt"

test "the README's first example runs as shown" with scenarios {
  with_tool(() => {
    write_file("m.log", example_microwave)
    write_file("f.log", example_fiber)
    expect run_command("m.log f.log")
      == CommandResult { exit_code: 1, stdout: example_report.utf8_lossy() }
  })
}

const example_trades: [u8] = embed "../examples/trades.csv"
const example_checked: [u8] = embed "../examples/checked.txt"

test "the README's example with a statement runs as shown" with scenarios {
  with_tool(() => {
    write_file("m.log", example_microwave)
    write_file("f.log", example_fiber)
    write_file("trades.csv", example_trades)
    expect run_command("--statement trades.csv m.log f.log")
      == CommandResult { exit_code: 1, stdout: example_checked.utf8_lossy() }
  })
}

test "damaged input doesn't stop or hang the program" (seed: u8, changes: List<(u16, u8)>)
    with scenarios {
  day = trading_day.play(seed)
  var damaged = copy day.log(0).join("\n").bytes
  for (position, byte) in changes { damaged[Int(position) % damaged.size] = byte }
  with_tool(() => {
    write_file("m.log", damaged)
    write_file("f.log", day.log(1).join("\n"))
    result = run_command("m.log f.log")
    expect result.exit_code <= 1 and result.stderr.is_empty()
  })
}
