import random

// Writes a crowded yard with two gateways, in which something happens every 15 seconds. A radio
// often restarts just before it.
pub fn random_scenario(seed: Int, has_patience: Bool) -> Text {
  var rng = random.new(seed)
  var text = "run 3m\ninterval {rng.between(1, 20)}s\ncapacity {rng.between(1, 8)}\n"
  text += "penalty {rng.below(3)}\ngateway G 0,0 tier 2\ngateway H 6,2 tier 1\n"
  for id in 0..12 { text += "reefers {rng.between(1, 5)},{rng.below(3)} C{id}\n" }
  for step in 0..12 {
    name = "C{rng.between(step, 11)}"  // Only those before `step` can have left.
    spot = "{rng.between(1, 5)},{rng.below(3)}"
    span = "{rng.below(40)}s"
    event = match rng.below(8) {
      0 => "move {name} to {spot}"
      1 => "boxes {spot} W{step}"
      2 => "outage {name} for {span}"
      3 => "outage G for {span}"
      4 => "noise {rng.below(101)}% for {span}"
      5 => "lose-acks {rng.below(101)}% for {span}"
      else => "depart C{step} in {span}"
    }

    if rng.chance(0.5) { text += "at {step * 15}s restart C{rng.between(step, 11)}\n" }
    text += "at {step * 15}s {event}\n"
  }

  if has_patience { "patience {rng.between(1, 10)}s\n{text}" } else { text }
}
