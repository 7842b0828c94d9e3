import ./report_helpers { tiny_code }
import ./trials { Tally }

fn csv_at(tally: Tally) -> Text { lines(tiny_code(), 3, [Point { snr: 6, tally }]) }

test "the CSV gives a level with no failures only an upper bound" {
  expect csv_at(Tally { pages: 1000 }) == "64,192,3,6.00,1000,0,0,,,3.69e-03,\n"
  expect csv_at(Tally { pages: Int.max_value() })
    == "64,192,3,6.00,9223372036854775807,0,0,,,4.00e-19,\n"
}

test "the CSV has no bit error rate where only parity was wrong" {
  expect csv_at(Tally { pages: 100, failures: 10 })
    == "64,192,3,6.00,100,10,0,1.00e-01,4.90e-02,1.77e-01,\n"
}
