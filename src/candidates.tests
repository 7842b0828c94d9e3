import ./command_line { options_from }

// Returns each candidate as its words of parity and its weight.
fn listed(arguments: Str) -> Text {
  list(options_from(arguments)).map(shape => "{shape.layers}:{shape.weight}").join(" ")
}

test "each rate is a candidate at each weight that it has the parity for" {
  expect listed("--page-bits 256") == "3:3"
  expect listed("--page-bits 448") == "3:3 4:3 4:4 5:3 5:4 5:5 6:3 6:4 6:5"
  expect list(options_from("")).size == 96
  expect list(options_from("--page-bits 32768")).size == 1524
}

test "a weight that's given is the only one, whichever it is" {
  expect listed("--page-bits 384 --weight 2") == "3:2 4:2 5:2"
  expect listed("--page-bits 384 --weight 4") == "4:4 5:4"
  expect listed("--page-bits 576 --weight 8") == "8:8"
}

test "rates that are given are rounded, sorted and counted once" {
  expect listed("--page-bits 1024 --rate 1/2 --rate 3/4 --rate 7/9") == "4:3 4:4 8:3 8:4 8:5"
  expect listed("--rate 11/12") == "3:3"
  expect listed("--rate 7/8 --weight 5") == "5:5"
}

test "a search or a rate with no candidate is refused" {
  (arguments, reason) = each(
    ("--page-bits 512 --weight 8", "no candidate: a code of weight 8 needs 512 bits"),
    ("--rate 1/2 --rate 1/100", "rate 1/100 leaves no data"),
    ("--rate 1/2 --rate 17/18", "128 of 2304 bits for parity, and a code of weight 3 needs 192"),
    ("--rate 1/2 --rate 17/18 --weight 2", "a code of weight 2 needs 192"),
    ("--rate 1/2 --rate 8/9 --weight 5", "a code of weight 5 needs 320"),
  )
  expect (listed(arguments) catch e { e.message }).contains(reason)
}
