// These tests run the real main on a simulated machine.
import server/scenarios { CommandResult, run_command, start_command }
import ./crystal { Decibels }

fn with_tool(scene: fn()) { scenarios.run(main, autostart: false, scene) }

fn headings(arguments: Str) -> List<Text> {
  run_command(arguments).stdout.lines().filter(line => line.contains("girth")).map(line => "{line}")
}

test "rates are rounded, sorted and tried once each" with scenarios {
  with_tool(() => {
    expect headings(
      "--pages 1 --from 12 --page-bits 640 --weight 3 --rate 2/3 --rate 1/2 --rate 7/10"
    )
      == [
        "Rate 1/2: 320 bits of data and 320 of parity, girth 8 or more",
        // With only three layers, the parity staircase closes these six-cycles by itself.
        "Rate 7/10: 448 bits of data and 192 of parity, girth 6, with 64 six-cycles",
      ]
  })
}

// Runs a short study of small pages, and returns the sweep's rows, each as its first four cells.
fn sweep_rows(arguments: Str) -> List<Text> {
  stdout = run_command("--page-bits 640 --pages 50 {arguments}").stdout
  rows = stdout.lines().map(line => line.words().list())
  rows
    .filter(row => row.size > 4 and Decibels.read(row[0]) is not none and row[1] != "decades")
    .map(row => row[..4].join(" "))
}

test "the sweep has each step that fits, and the crystal's own level once" with scenarios {
  with_tool(() => {
    expect sweep_rows("--rate 1/2 --from 12 --to 14 --step 0.75 --snr 13")
      == ["12.00 50 0 0", "12.75 50 0 0", "13.00 50 0 0", "13.50 50 0 0"]
    expect sweep_rows("--rate 1/2 --from 0 --to 30 --step 30 --snr 30 --failures 7")
      == ["0.00 7 7 0", "30.00 50 0 0"]
  })
}

test "a sweep that's left to its defaults has weight 4, and runs from 6 to 12 dB by halves"
    with scenarios {
  with_tool(() => {
    study = "--page-bits 512 --rate 1/2 --pages 5"
    expect run_command(study) == run_command("{study} --weight 4 --from 6 --to 12 --step 0.5")
  })
}

test "a point's counts depend on the seed, but not on what else is in the run" with scenarios {
  with_tool(() => {
    alone = sweep_rows("--rate 1/2 --from 6 --to 6 --snr 6")
    expect alone.size == 1
    expect sweep_rows("--rate 2/5 --rate 1/2 --from 5 --to 6 --step 1 --snr 6")[3] == alone[0]
    expect sweep_rows("--rate 1/2 --from 6 --to 6 --snr 6 --seed 2") != alone
  })
}

// Returns the report's last paragraph, for three rates in a crystal of 8.5 dB.
fn recommendation(arguments: Str) -> Text {
  rates = "--rate 1/2 --rate 2/3 --rate 7/9"
  outcome = run_command("--page-bits 1152 {rates} --snr 8.5 --from 8.5 --to 8.5 {arguments}")
  expect outcome.exit_code == 0 and outcome.stderr == ""
  outcome.stdout.split_text("\n\n").last() else panic("there's a report")
}

test "the recommendation follows the target" with scenarios {
  with_tool(() => {
    expect recommendation("--pages 300 --target 0.9")
      == "Recommended: rate 7/9: 896 bits of data and 256 of parity.\n"
    expect recommendation("--pages 300 --target 0.05")
      == "Recommended: rate 2/3: 768 bits of data and 384 of parity.\n"
    expect recommendation("--pages 300 --target 0.05 --failures 1")
      == "Recommended: rate 2/3: 768 bits of data and 384 of parity.\n"
        + "Rate 7/9 might meet it. To find out, raise --failures.\n"
  })
}

// Every code fails at 4 dB, and none does at 14.
test "the verdicts come from the crystal's own level, wherever that is in the sweep"
    with scenarios {
  levels = each("--from 4 --to 14 --step 10", "--from 4 --to 4", "--from 14 --to 14")
  with_tool(() => {
    study = "--page-bits 1152 --rate 2/3 --rate 7/9 --snr 8.5 --pages 100 --target 0.1"
    expect run_command("{study} {levels}").stdout.lines().last_items(6) == [
      "Target: at most 1.00e-01 of pages fail at 8.50 dB",
      "  rate      joint 95% bounds  target",
      "   2/3        under 4.29e-02     met",
      "   7/9  4.33e-01 to 6.63e-01  missed",
      "",
      "Recommended: rate 2/3: 768 bits of data and 384 of parity.",
    ]
  })
}

test "codes that never failed aren't recommended on too few pages" with scenarios {
  with_tool(() => {
    expect recommendation("--pages 300")
      == "No code was shown to meet the target.\n"
        + "Rate 1/2 might meet it. To find out, raise --pages to 47873 or more.\n"
        + "Rate 2/3 might meet it. To find out, raise --pages to 47873 or more.\n"
    expect recommendation("--pages 10 --target 1e-300").contains("more pages than can be counted")
  })
}

test "a crystal that's too clean to misread a bit gets a bound, and not a rate of zero"
    with scenarios {
  (snr, rate) =
    each((18, "4.64e-07"), (20, "under 7.46e-09"), (22, "under 7.46e-09"), (30, "under 7.46e-09"))
  with_tool(() => {
    stdout = run_command("--page-bits 512 --rate 1/2 --pages 1 --from 12 --snr {snr}").stdout
    expect stdout.lines()[0]
      == "Crystal: {snr}.00 dB with blur 0.05, so {rate} of its bits are misread"
    expect not stdout.contains("0.00e")
  })
}

test "options that can't work are refused" with scenarios {
  (arguments, message) = each(
    ("--rate 0.5", "has to be a fraction between 0 and 1"),
    ("--page-bits 2000", "has to be a multiple of 64"),
    ("--snr 30.5", "has to be from 0 to 30 dB"),
    ("--blur 0.3", "has to be from 0 to 0.25"),
    ("--step 0", "has to be from 0.01 to 30 dB"),
    ("--from 9 --to 8", "--from is above --to"),
    ("--from 12.01", "--from is above --to"),
    ("--to 5.99", "--from is above --to"),
    ("--pages 0", "has to be at least 1"),
    ("--threads 0", "has to be at least 1"),
    ("--target 0", "has to be above 0 and below 1"),
    ("--weight 1", "has to be from 2 to 8"),
    ("--rate 1/100", "rate 1/100 leaves no data in a page of 2304 bits"),
    ("--rate 11/12", "leaves 192 of 2304 bits for parity, and a code of weight 4 needs 256"),
    ("--search --from 6", "--from can't be used with --search"),
    ("--search --from 13", "--from can't be used with --search"),
    ("--search --to 12", "--to can't be used with --search"),
    ("--search --to 5", "--to can't be used with --search"),
    ("--search --page-bits 256 --weight 4", "the search has no candidate"),
    ("--search --rate 1/2 --rate 17/18", "rate 17/18 leaves 128 of 2304 bits for parity"),
    ("--search --target 1e-7", "raise --pages to 935184 or more"),
    ("--search --target 1e-7 --pages 935183", "raise --pages to 935184 or more"),
    ("--search --target 1e-19 --pages 9223372036854775807", "more pages than can be counted"),
    ("--csv --search", "--csv can't be used with --search"),
    ("--csv --search --from 6", "--csv can't be used with --search"),
    ("--shifts --csv", "--csv can't be used with --shifts"),
    ("--csv --from 9 --to 8", "--from is above --to"),
    ("--csv --rate 1/2 --rate 11/12", "leaves 192 of 2304 bits for parity"),
  )
  with_tool(() => {
    outcome = run_command(arguments)
    expect outcome.exit_code == 2 and outcome.stdout == "" and outcome.stderr.contains(message)
    expect outcome.stderr.starts_with("holocode: ")
  })
}

test "a reader that goes away is reported as lost output" with scenarios {
  mode = each("", "--search", "--csv")
  with_tool(() => {
    process = start_command("--page-bits 512 --rate 1/2 {mode}")
    process.close_output()
    expect process.wait_for_exit(1m) == 3
  })
}

test "a limit on iterations that's too high to reach doesn't get in the way" with scenarios {
  with_tool(() => {
    expect sweep_rows("--rate 1/2 --from 12 --snr 12 --iterations {Int.max_value()}")
      == ["12.00 50 0 0"]
  })
}

// The builder's time rules out the largest page here, so test/size.sh tries that.
test "each number gives a full report and a CSV at both ends of what's accepted" with scenarios {
  most = "{Int.max_value()}"
  (option, low, high) = each(
    ("--pages", "1", "{most}"),
    ("--failures", "1", "{most}"),
    ("--iterations", "1", "{most}"),
    ("--threads", "1", "{most}"),
    ("--seed", "0", "{u64.max_value()}"),
    ("--target", "5e-324", "0.9999999999999999"),
    ("--snr", "0", "30"),
    ("--step", "0.01", "30"),
    ("--blur", "0", "0.25"),
    ("--weight", "2", "8"),
  )

  // With no limit on pages, only failures can end a level.
  levels = if option == "--pages" { "--from 0 --to 0 --snr 0" } else { "--from 12 --pages 3" }
  with_tool(() => {
    for value in [low, high] {
      study = "--page-bits 640 --rate 1/5 {levels} {option} {value}"
      outcome = run_command(study)
      expect outcome.exit_code == 0 and outcome.stderr == "" and outcome.stdout.contains("Target:")

      csv = run_command("--csv {study}")
      expect csv.exit_code == 0 and csv.stderr == "" and not csv.stdout.contains("0.00e")
      expect csv.stdout.lines().size > 1 and csv.stdout.lines().all(line => line.count(",") == 10)
    }
  })
}

test "the CSV is all that's printed, whatever the target" with scenarios {
  target = each("", "--target 5e-324", "--target 0.9")
  with_tool(() => {
    study = "--page-bits 256 --rate 1/4 --weight 3 --snr 2 --from 20 --to 20 --pages 3"
    stdout = """
      data_bits,parity_bits,weight,snr_db,pages,failed,silent,page_failure_rate,low_95,high_95,bit_error_rate
      64,192,3,2.00,3,3,0,1.00e+00,2.92e-01,1.00e+00,1.82e-01
      64,192,3,20.00,3,0,0,,,7.08e-01,

      """
    expect run_command("--csv {study} {target}") == CommandResult { exit_code: 0, stdout }
  })
}

fn search_report(arguments: Str) -> Text {
  outcome = run_command("--search {arguments}")
  expect outcome.exit_code == 0 and outcome.stderr == ""
  outcome.stdout
}

test "a search in which nothing meets the target tries every candidate, and says so"
    with scenarios {
  with_tool(() => {
    expect search_report("--page-bits 384 --snr 2") == """
      Crystal: 2.00 dB with blur 0.05, so 2.67e-01 of its bits are misread
      Search: 6 candidates of 384 bits, seed 1
      Decoder: layered min-sum, up to 20 iterations
      "Silent" failures are wrong codewords that the decoder called good.

      Target: at most 1.00e-04 of pages fail at 2.00 dB
        rate  weight  pages  failed  silent      joint 95% bounds  target
         1/2       3    100     100       0  9.36e-01 to 1.00e+00  missed
         1/3       3    100     100       0  9.36e-01 to 1.00e+00  missed
         1/3       4    100     100       0  9.36e-01 to 1.00e+00  missed
         1/6       3    100     100       0  9.36e-01 to 1.00e+00  missed
         1/6       4    100     100       0  9.36e-01 to 1.00e+00  missed
         1/6       5    101     100       0  9.15e-01 to 1.00e+00  missed

      No code was shown to meet the target.

      """
  })
}

test "the least --pages that a refusal names is enough for a code that never fails" with scenarios {
  with_tool(() => {
    study = "--page-bits 256 --snr 20 --step 30 --target 0.02"
    expect run_command("--search {study} --pages 2").stderr.contains("--pages to 3 or more")
    text = search_report("{study} --pages 3")
    expect text.contains("Search: 1 candidate of 256 bits, seed 1\n")
    expect text.contains("Recommended: rate 1/4: 64 bits of data and 192 of parity, weight 3.\n")
  })
}

test "each number gives a search's full report at both ends of what's accepted" with scenarios {
  most = "{Int.max_value()}"
  arguments = each(
    "--pages 1",
    "--pages {most} --snr 0",
    "--failures 1",
    "--failures {most}",
    "--iterations 1",
    "--iterations {most} --snr 30 --step 16",
    "--threads {most}",
    "--seed {u64.max_value()}",
    "--target 0.9999999999999999",
    "--snr 0",
    "--snr 30 --step 30",
    "--blur 0",
    "--blur 0.25",
    "--weight 2",
    "--weight 8 --page-bits 576",
  )
  with_tool(() => {
    study = "--page-bits 256 --pages 3 --failures 3 --target 0.3 --step 6"
    text = search_report("{study} {arguments}")
    expect text.contains("\nMargin: ") == text.contains("\nRecommended: ")
    expect text.contains("\nMargin: ") != text.ends_with("No code was shown to meet the target.\n")
  })
}
