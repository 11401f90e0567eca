pub type Positive = u32 where it >= 1

// These are the same for every radio in a yard.
pub data Tuning {
  capacity: u32,
  hop_penalty: u32,            // The scenario's `penalty`, which is only a part of a link's.
  patience: Positive? = none,  // How many stuck turns it takes to make blanks, if any are made.
}
