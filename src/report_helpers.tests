// For tests: what the tests of the reports share.
import ./code { Block, Code, parity_blocks }

pub fn tiny_code() -> Code {
  shifts = [0, 5, 20]
  Code.accept(
    4,
    List.filled_by(3, at => parity_blocks(at, 3) + [Block { column: 3, shift: shifts[at] }]),
  )
}

pub fn numbers_in(text: Str) -> List<F64> { text.words().filter_map(word => word.to_float()) }
