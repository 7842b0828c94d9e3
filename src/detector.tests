import random
import ./crystal { Blur, Decibels, Snr }
import ./plain_detector

fn expect_plain_readings(crystal: Crystal, pages: [Words], seed: u64) {
  var soft = List.filled(lanes * pages.size, [i8(0); 64]), band = Band.new()
  Detector.new(crystal).read(pages, LaneStreams.new(seed, 0), edit band, edit soft)
  for lane in 0..lanes {
    var rng = random.stream(seed, lane), plain = List.filled(pages.size, [i8(0); 64])
    plain_detector.read(crystal, pages.map(words => words[lane]), edit rng, edit plain)
    expect soft.chunk(lane, pages.size) == plain
  }
}

fn random_pages(rows: Size, seed: u64) -> List<Words> {
  var streams = LaneStreams.new(seed, lanes)
  List.filled_by(rows, _ => streams.next())
}

type Rows = Int where 0 <= it <= 10

test "any crystal reads as it does one page at a time" (
  snr: Snr,
  blur: Blur,
  rows: Rows,
  seed: u64,
) {
  set_time_limit(120s)
  expect_plain_readings(Crystal.new(snr, blur), random_pages(rows, seed), seed)
}

// About two pixels tie in each row, and these span several bands.
test "long pages do too, whether they're random, dark or lit" {
  crystal = Crystal.new(Decibels.units(each(0, 700, 3000)), 0.25)
  pages = each(
    random_pages(100, 1),
    List.filled(40, [u64(0); lanes]),
    List.filled(40, [u64.max_value(); lanes]),
  )
  expect_plain_readings(crystal, pages, 2)
}
