// The instrument's controls, which are the same under both firmwares.

// Both file formats depend on this order.
pub type Control =
  | pitch
  | detune
  | shape
  | noise
  | cutoff
  | resonance
  | drive
  | attack
  | decay
  | sustain
  | release
  | lfo
  | envelope
  | wheel
  | pedal
  | volume

pub const control_count = 16

expect Control.all.size == control_count
