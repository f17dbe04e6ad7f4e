// The score that the generated problems use. A candidate is a sensor, and each site scores the best
// reading that any sensor gives it. That's non-negative, never falls and has diminishing returns.

// There are few readings and costs, so that ties are common.
pub type Reading = Int where 0 <= it <= 4
pub type Readings = [Reading; 5]
pub type Cost = Int where 0 <= it <= 6
pub type Target = Int where 0 <= it <= 21  // No score reaches the last one.

// A call with a limit ignores the cost.
pub data Sensor { readings: Readings, cost: Cost }

pub const no_readings: Readings = [0; 5]

pub fn score(readings: Readings) -> Int { readings.sum(reading => Int(reading)) }
pub fn cost_of(sensor: Sensor) -> Cost { sensor.cost }

pub fn add(edit best: Readings, sensor: Sensor) {
  for site, reading in sensor.readings { best[site] = max(best[site], reading) }
}

pub fn gain(best: Readings, sensor: Sensor) -> Int {
  var after = copy best
  add(edit after, sensor)
  score(after) - score(best)
}
