// A reefer's thermometer, from which a reading comes due at each interval.
import random
import ./frames { NodeId, Reading, ReadingId, Seconds }
import ./random_streams
import ./tuning { Positive }

pub type Sensor {
  container: NodeId,
  interval: Positive,
  pub readonly next_reading_at: Seconds,
  rng: random.Rng,
}

// The first reading comes at a random moment in the first interval.
pub fn Sensor.new(container: NodeId, interval: Positive, now: Seconds, seed: Int) -> Sensor {
  var rng = random_streams.for_sensor(seed, container)
  next_reading_at = now + rng.below(interval)
  Sensor { container, interval, next_reading_at, rng }
}

// Takes the reading that's due.
pub fn Sensor.measure(edit self) -> Reading {
  id = ReadingId { origin: @container, taken_at: @next_reading_at }
  @next_reading_at += @interval
  Reading { id, tenths_celsius: i16(@rng.between(-190, -170)) }
}

// Lets the reading that's due go by, without drawing a temperature for it.
pub fn Sensor.miss(edit self) { @next_reading_at += @interval }
