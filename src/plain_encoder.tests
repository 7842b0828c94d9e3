// For tests: an encoder that takes one page at a time.
import ./code { Code, syndrome }

// Returns the page that holds this data: its parity, and then the data itself.
pub fn encode(code: Code, data: [u64]) -> List<u64> {
  require data.size == code.data_words()

  var page = List.filled(code.parity_words(), u64(0))
  page.extend(data)

  // In the sum of all the layers, each word of parity cancels except one copy of the first.
  var first: u64 = 0
  for layer in code.layers { first ^= syndrome(layer, page) }
  page[0] = first

  // Each layer then has one word that's still zero, and that word makes up what the layer lacks.
  for word in 1..code.parity_words() { page[word] = syndrome(code.layers[word - 1], page) }

  if not code.is_codeword(page) { panic("an encoded page failed a parity check") }
  page
}
