// One quantity by depth, such as a profile's temperatures, and its value between two readings.
// Numbers are exact decimals, so a gap is never over or under its limit by a rounding error.

pub type Decibars = Decimal(2)

// A sensor at the surface can read a little below zero, and the deepest trench is near 11,300.
pub type Pressure = Decibars where -5 <= it <= 12_000

// Degrees Celsius, or practical salinity.
pub type Amount = Decimal(4)
pub type Value = Amount where -50 <= it <= 50

// A reading as its source gives it. It's flagged if either its pressure or its value is in doubt.
pub data Sample { pressure: Pressure, value: Value, is_flagged: Bool = false }

// The unflagged readings, from the surface down.
pub type Series { pub readonly readings: List<Sample> }
  claim every reading in @readings { not reading.is_flagged }
  claim every upper in 0..@readings.size {
    every lower in upper + 1..@readings.size {
      @readings[upper].pressure < @readings[lower].pressure
    }
  }

// The samples may come in any order. Of those at one pressure, the first unflagged one counts.
pub fn Series.of(samples: [Sample]) -> Series {
  // No reading is made up, and no depth that has a good reading is lost.
  claim every reading in result.readings { samples.has(reading) }
  claim every sample in samples {
    sample.is_flagged or result.readings.any(reading => reading.pressure == sample.pressure)
  }

  var readings = samples.filter(sample => not sample.is_flagged)
  readings.sort_by(reading => reading.pressure)
  readings.dedup_by(reading => reading.pressure)
  Series { readings }
}

// Whether `value` is on the straight line between two readings, to its last decimal place.
spec fn is_on_line(above: Sample, below: Sample, level: Pressure, value: Value) -> Bool {
  span = below.pressure.units - above.pressure.units
  exact = above.value.units * (below.pressure.units - level.units)
    + below.value.units * (level.units - above.pressure.units)
  -span <= 2 * (value.units * span - exact) <= span
}

fn interpolate(above: Sample, below: Sample, level: Pressure) -> Value {
  require above.pressure < level < below.pressure
  claim is_on_line(above, below, level, result)
  claim min(above.value, below.value) <= result <= max(above.value, below.value)

  span = (below.pressure - above.pressure).units
  rise = (below.value - above.value) * (level - above.pressure).units
  above.value + rise.div(span, :half_even)
}

// Whether there's a reading at this level, or one on each side of it, at most `max_gap` apart.
pub spec fn Series.covers(self, level: Pressure, max_gap: Decibars) -> Bool {
  any above in @readings {
    any below in @readings {
      above.pressure <= level <= below.pressure and below.pressure - above.pressure <= max_gap
    }
  }
}

// Returns none beyond the measured depths, and inside a gap that's wider than `max_gap`.
pub fn Series.value_at(self, level: Pressure, max_gap: Decibars) -> Value? {
  require max_gap >= 0
  claim (result is not none) == @covers(level, max_gap)
  claim every reading in @readings {
    if reading.pressure == level { result == reading.value }
  }

  claim if result is some(value) {
    every at in 1..@readings.size {
      if @readings[at - 1].pressure < level < @readings[at].pressure {
        is_on_line(@readings[at - 1], @readings[at], level, value)
      }
    }
  }

  at = @readings.partition_point(reading => reading.pressure < level)
  below = try @readings.get(at)
  if below.pressure == level { return below.value }
  above = try @readings.get(at - 1)
  if below.pressure - above.pressure > max_gap { return none }
  interpolate(above, below, level)
}
