// Finds how much noisier the crystal may get before a code stops meeting the target.
import ./code { Code }
import ./crystal { Snr }
import ./options { Options }
import ./rounds { Measurement }

// `steps` are the levels that were tried, from the cleanest. `down_to` is the last that was met, or
// else the crystal's own.
pub data Margin { down_to: Snr, steps: List<Measurement> }

// Whether it's this code's margin, in a search with this many candidates.
pub spec fn Margin.is_of(self, options: Options, code: Code, candidate_count: Size) -> Bool {
  step = options.margin_step().units
  ends_unmet = @steps.last() is some(last) and not last.meets(options.target)
  met = if ends_unmet { @steps.size - 1 } else { @steps.size }
  @down_to.units == options.snr.units - met * step
    and (ends_unmet or @down_to.units < step)
    and every at, each in @steps {
      each.snr.units == options.snr.units - (at + 1) * step
        and each.is_of(options, code, candidate_count)
        and each.meets(options.target) == (at < met)
    }
}

pub fn measure(options: Options, code: Code, candidate_count: Size) -> Margin {
  claim result.is_of(options, code, candidate_count)

  // However it was found, it has no step in it that wasn't shown to meet the target.
  claim every count: Size {
    level = options.snr.units - count * options.margin_step().units
    if count > 0 and level >= result.down_to.units {
      result.steps.get(count - 1) is some(found)
        and found.snr.units == level
        and found.bounds.high <= options.target
    }
  }

  step = options.margin_step()
  var down_to = options.snr, steps = List<Measurement>()
  while down_to >= step {
    found = rounds.measure(options, code, down_to - step, candidate_count)
    steps.push(found)
    if not found.meets(options.target) { break }
    down_to = found.snr
  }

  Margin { down_to, steps }
}
