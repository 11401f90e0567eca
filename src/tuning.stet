// These are the same for every radio in a yard.
pub data Tuning { capacity: u32, hop_penalty: u32 }
