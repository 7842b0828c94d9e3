// These tests run the real main on a simulated machine.
import server/scenarios { CommandResult, run_command, start_command }

fn with_tool(scene: fn()) { scenarios.run(main, autostart: false, scene) }

fn headings(arguments: Str) -> List<Text> {
  run_command(arguments).stdout
    .lines()
    .filter(line => line.starts_with("Rate"))
    .map(line => "{line}")
}

test "rates are rounded, sorted and tried once each" with scenarios {
  with_tool(() => {
    expect headings("--page-bits 640 --weight 3 --rate 2/3 --rate 1/2 --rate 7/10") == [
      "Rate 1/2: 320 bits of data and 320 of parity, girth 8 or more",
      // With only three layers, the parity staircase closes these six-cycles by itself.
      "Rate 7/10: 448 bits of data and 192 of parity, girth 6, with 64 six-cycles",
    ]
  })
}

test "options that can't work are refused" with scenarios {
  (arguments, message) = each(
    ("--rate 0.5", "has to be a fraction between 0 and 1"),
    ("--page-bits 2000", "has to be a multiple of 64"),
    ("--weight 1", "has to be from 2 to 8"),
    ("--rate 1/100", "rate 1/100 leaves no data in a page of 2304 bits"),
    ("--rate 11/12", "leaves 192 of 2304 bits for parity, and a code of weight 4 needs 256"),
  )
  with_tool(() => {
    outcome = run_command(arguments)
    expect outcome.exit_code == 2 and outcome.stdout == "" and outcome.stderr.contains(message)
  })
}

test "a reader that goes away is reported as lost output" with scenarios {
  with_tool(() => {
    process = start_command("--page-bits 512 --rate 1/2")
    process.close_output()
    expect process.wait_for_exit(1m) == 3
  })
}
