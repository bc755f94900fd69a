// Spectra, and what the eye makes of them.
import ./color { Color, Light }

const lumens_per_watt = 683.0               // at the peak of the eye's response
const second_radiation_constant = 1.4388e7  // in nanometer kelvins

pub data Sample { nanometers: F64, value: F64 }

// A quantity that depends on wavelength, and follows a straight line between its samples.
pub data Curve { samples: List<Sample> }
  where samples.size >= 2
    and every i in 1..samples.size { samples[i - 1].nanometers < samples[i].nanometers }

// The eye's three color matching functions.
pub data Observer { x: Curve, y: Curve, z: Curve }

// Returns none outside the range that was measured.
fn Curve.at(self, nanometers: F64) -> F64? {
  index = @samples.partition_point(sample => sample.nanometers < nanometers)
  above = try @samples.get(index)
  if above.nanometers == nanometers { return above.value }
  below = try @samples.get(index - 1)
  share = (nanometers - below.nanometers) / (above.nanometers - below.nanometers)
  below.value + share * (above.value - below.value)
}

// The sample with the highest value, or the first of them if that repeats.
pub fn Curve.peak(self) -> Sample {
  @samples.max_by(sample => sample.value) else panic("a curve has samples")
}

// The trapezoid rule.
fn area_under(samples: [Sample]) -> F64 {
  var area = 0.0
  for i in 1..samples.size {
    width = samples[i].nanometers - samples[i - 1].nanometers
    area += width * (samples[i - 1].value + samples[i].value) / 2.0
  }

  area
}

// For a spectrum in watts per nanometer, this is the power that leaves as radiation.
pub fn Curve.area(self) -> F64 { area_under(@samples) }

// Uses the wavelengths of both curves, so that a coarse table can't step over a narrow peak.
fn Curve.weighted_area(self, weights: Curve) -> F64 {
  wavelengths = (@samples + weights.samples).map(sample => sample.nanometers).sorted()
  area_under(wavelengths.filter_map(nanometers => Sample {
    nanometers,
    value: (try @at(nanometers)) * (try weights.at(nanometers)),
  }))
}

// The spectrum is in watts per nanometer.
pub fn Observer.see(self, spectrum: Curve) -> Light {
  Light {
    x: spectrum.weighted_area(@x),
    y: spectrum.weighted_area(@y),
    z: spectrum.weighted_area(@z),
  }.times(lumens_per_watt)
}

// The color of a black body. Returns none if it's too cold to give any light.
pub fn Observer.black_body(self, kelvin: F64) -> Color? {
  samples = @y.samples.map(sample => {
    exponent = second_radiation_constant / (sample.nanometers * kelvin)
    Sample { ..sample, value: 1.0 / (sample.nanometers.powi(5) * exponent.expm1()) }
  })

  @see(Curve { samples }).color()
}

// The curve was measured from 400 nm or less to 700 nm or more.
pub spec fn Curve.covers_visible_light(self) -> Bool {
  @samples[0].nanometers <= 400.0 and @samples[@samples.size - 1].nanometers >= 700.0
}

pub spec fn Observer.covers_visible_light(self) -> Bool {
  @x.covers_visible_light() and @y.covers_visible_light() and @z.covers_visible_light()
}

// This is the first sample that has the curve's highest value.
spec fn Curve.peaks_at(self, at: Int) -> Bool {
  every i, sample in @samples {
    if i < at { sample.value < @samples[at].value } else { sample.value <= @samples[at].value }
  }
}

spec fn Curve.peaks_before(self, other: Curve) -> Bool {
  every i, own in @samples {
    every j, theirs in other.samples {
      if @peaks_at(i) and other.peaks_at(j) { own.nanometers < theirs.nanometers }
    }
  }
}

pub spec fn Observer.has_peaks_in_order(self) -> Bool {
  @z.peaks_before(@y) and @y.peaks_before(@x)
}

// The areas under x̄ and z̄ are each within 5% of the area under ȳ.
pub spec fn Observer.has_one_scale(self) -> Bool {
  0.95 <= @x.area() / @y.area() <= 1.05 and 0.95 <= @z.area() / @y.area() <= 1.05
}
