// For tests: what the tests of the reports share.

pub fn numbers_in(text: Str) -> List<F64> { text.words().filter_map(word => word.to_float()) }
