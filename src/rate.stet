// A code's rate: the share of each page that holds data.

pub data Rate { data: Int, total: Int } where 0 < data < total

pub Rate is Shown {
  fn text(self) -> Text {
    common = @data.gcd(@total)
    "{@data / common}/{@total / common}"
  }
}

pub Rate is FromText {
  misfit = "has to be a fraction between 0 and 1, such as 5/6"

  fn read(text: Str) -> Rate? {
    (above, below) = text.cut('/')
    (data, total) = (try above.to_int(), try (try below).to_int())
    if 0 < data < total { Rate { data, total } } else { none }
  }
}

// Returns how many of a page's words go to parity, to the nearest. A tie gets more parity.
pub fn Rate.parity_words(self, words: Size) -> Int {
  claim @rounds_to(result, words)

  words.mul_div(@total - @data, @total, :half_up) else panic("a share is less than the whole")
}

// Whether `parity` is at most half a word over the exact share, and less than half a word under.
pub spec fn Rate.rounds_to(self, parity: Int, words: Int) -> Bool {
  excess = parity * @total - words * (@total - @data)
  0 < 2 * excess + @total <= 2 * @total
}

test "a rate is read as a fraction, and shown in lowest terms" {
  expect "{Rate.read("30/36") else panic("unread")}" == "5/6"
  expect Rate.read(each("", "0.5", "1/1", "0/2", "3/2", "-1/2", "1/0", "1/2/3", "1/")) is none
}

test "a rate is rounded to whole words" {
  expect Rate { data: 5, total: 6 }.parity_words(36) == 6
  expect Rate { data: 4, total: 5 }.parity_words(36) == 7
  expect Rate { data: 7, total: 8 }.parity_words(36) == 5
  expect Rate { data: 1, total: Int.max_value() }.parity_words(36) == 36
}
