// One seed gives a run all its random numbers, in streams that are independent of each other. So
// what happens on the air alters no reading's time or temperature, and nor does another sensor.
// Changing a stream's number would change what every seed gives.
import random
import ./frames { NodeId }

pub fn for_air(seed: Int) -> random.Rng { random.stream(seed, 0) }

// Ids begin at 0, and that stream is the air's.
pub fn for_sensor(seed: Int, container: NodeId) -> random.Rng { random.stream(seed, container + 1) }
