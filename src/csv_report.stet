// Writes a sweep as comma-separated values.
import ./bounds { usual_risk }
import ./code { Code, word_bits }
import ./curve { Curve, Point }
import ./number_text { bit_error_rate, page_failure_rate, scientific }

pub const heading = "data_bits,parity_bits,weight,snr_db,pages,failed,silent,"
  + "page_failure_rate,low_95,high_95,bit_error_rate\n"

pub fn lines(code: Code, weight: Size, curve: Curve) -> Text {
  // Each level has one line, in order.
  claim result == curve.map(point => line(code, weight, point)).join("")

  curve.map(point => line(code, weight, point)).join("")
}

fn line(code: Code, weight: Size, point: Point) -> Text {
  fields(code, weight, point).join(",") + "\n"
}

// A field is empty where the report has no number, and a plotting tool reads that as missing.
fn fields(code: Code, weight: Size, point: Point) -> List<Text> {
  claim result.size == 11
    and result[0] == "{(code.words - code.layers.size) * 64}"
    and result[1] == "{code.layers.size * 64}"
    and result[2] == "{weight}"
    and result[3] == "{point.snr}"
    and result[4] == "{point.tally.pages}"
    and result[5] == "{point.tally.failures}"
    and result[6] == "{point.tally.wrong_codewords}"

  // Every level has an upper bound, and what was never observed can't be plotted as zero.
  claim result[9] == scientific(bounds.of(point.tally, usual_risk).high, :up)
  claim if point.tally.failures == 0 { result[7] == "" and result[8] == "" }
  claim if point.tally.wrong_bits == 0 { result[10] == "" }

  tally = point.tally
  limits = bounds.of(tally, usual_risk)
  [
    "{code.data_words() * word_bits}",
    "{code.parity_words() * word_bits}",
    "{weight}",
    "{point.snr}",
    "{tally.pages}",
    "{tally.failures}",
    "{tally.wrong_codewords}",
    page_failure_rate(tally) else "",
    if limits.low == 0.0 { "" } else { scientific(limits.low, :down) },
    scientific(limits.high, :up),
    bit_error_rate(code, tally) else "",
  ]
}
