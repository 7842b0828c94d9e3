// The simulated crystal.
//
// A page is a picture 64 pixels wide, with a row for each word. A lit pixel has amplitude 1, and a
// dark one 0. Each lit neighbor (left, right, above or below) leaks `blur` into a pixel, and the
// crystal scatters light into it, which adds a complex Gaussian. The detector can't see phase, so
// it measures the magnitude, and rounds that down to one of 32 shades.
//
// So a pixel's shade depends only on its scene: its own bit, and how many neighbors are lit. The
// chance of each shade in each scene is worked out once, and a pixel is then read by one lookup.
import math { pi }
import ./alias
import ./code { word_bits }

pub type Decibels = Decimal(2)

// The power of a lit pixel, over that of the scattered light.
pub type Snr = Decibels where 0 <= it <= 30, "has to be from 0 to 30 dB"

// At the upper limit, a dark pixel among lit ones is as bright as a lit one among dark ones.
pub type Blur = F64 where 0.0 <= it <= 0.25, "has to be from 0 to 0.25"

// What the detector believes of a word's bits, as log-likelihood ratios in fixed point. A negative
// one favors a 1.
pub type SoftWord = [i8; word_bits]

pub const max_soft = 15
const soft_per_nat = 2.0

pub const shades = alias.outcomes
const shades_per_amplitude = 24.0
pub const neighbor_counts = 5
const scenes = 2 * neighbor_counts

// Each shade's chance is rounded to a whole number of draws, so a smaller raw error rate than this
// can round away to nothing.
pub const least_error_rate = F64(shades) / F64(alias.total_weight)

pub type Crystal {
  pub readonly slots: [u32; scenes * shades],  // an alias table for each scene
  pub readonly soft_of_shade: [i8; shades],
  pub readonly raw_error_rate: F64,  // of the bits inside a random page, before decoding
}

pub fn Crystal.new(snr: Snr, blur: Blur) -> Crystal {
  sigma = scatter_sigma(snr)
  var slots = [u32(0); scenes * shades]
  var chances = [[0.0; shades]; 2]  // of each bit together with each shade
  for bit in 0..2 {
    for lit, ways in [1, 4, 6, 4, 1] {  // Five bits have 32 patterns, all equally likely.
      weights = shade_weights(F64(bit) + blur * F64(lit), sigma)
      slots.chunk(bit * neighbor_counts + lit, shades).copy_from(alias.entries(weights))
      for shade, weight in weights {
        chances[bit][shade] += F64(ways * weight) / F64(32 * alias.total_weight)
      }
    }
  }

  var soft_of_shade = [i8(0); shades], raw_error_rate = 0.0
  for shade in 0..shades {
    soft_of_shade[shade] = soft_value(chances[0][shade], chances[1][shade])
    raw_error_rate += min(chances[0][shade], chances[1][shade])
  }

  Crystal { slots, soft_of_shade, raw_error_rate }
}

// The standard deviation of each of the scattered light's two components.
fn scatter_sigma(snr: Snr) -> F64 { (0.5 / F64(10).pow(F64(snr.units) / 1000.0)).sqrt() }

fn soft_value(if_dark: F64, if_lit: F64) -> i8 {
  if if_dark == if_lit { return 0 }  // This includes a shade that never occurs.
  i8((soft_per_nat * (if_dark / if_lit).ln()).round().to_int_clamped(-max_soft, max_soft))
}

// The top shade takes everything that's too bright for the others.
fn shade_weights(amplitude: F64, sigma: F64) -> [Int; shades] {
  var weights = [0; shades], below = 0
  for shade in 0..shades - 1 {
    chance = rice_cdf(F64(shade + 1) / shades_per_amplitude, amplitude, sigma)
    through = (chance * F64(alias.total_weight)).round().to_int(below, alias.total_weight)
      else panic("a cumulative chance rises from 0 to 1")
    weights[shade] = through - below
    below = through
  }

  weights[shades - 1] = alias.total_weight - below
  weights
}

// Returns the chance that the amplitude plus the scatter lies within a circle of this radius. It
// sums strips across the circle by their angle, where the integrand is smooth and periodic, so the
// midpoint rule is exact to rounding even for the least scatter that Snr allows.
fn rice_cdf(radius: F64, amplitude: F64, sigma: F64) -> F64 {
  strips = 128
  step = pi / 2.0 / F64(strips)
  scale = sigma * F64(2).sqrt()
  var sum = 0.0
  for strip in 0..strips {
    angle = (F64(strip) + 0.5) * step
    (x, y) = (radius * angle.cos(), radius * angle.sin())
    in_strip = ((x - amplitude) / scale).erf() + ((x + amplitude) / scale).erf()
    sum += (-(y / scale).powi(2)).exp() * in_strip * x
  }

  sum * step / (scale * pi.sqrt())
}
