// Why a call was refused. Each case holds the name of the block at fault, unless it says otherwise.
pub type Problem =
  | bad_gain(Text)
  | bad_integral_time(Text)
  | bad_range(Text)
  | out_of_range(Text)
  | not_finite(Text)
  | no_inputs(Text)
  | duplicate_name(Text)
  | unknown_block(Text)
  | unused_block(Text)
  | circular(List<Text>)   // Each of these blocks feeds the next, and the last feeds the first.
  | bad_measurement(Text)  // This holds the measurement's name.
  | not_a_loop(Text)
  | not_a_ratio(Text)
  | not_fixed(Text)
  | not_in_manual(Text)
  | negative_time
  | overflow(Text)
  | needs_sensor(Text)
  | bad_sensor_range(Text)  // These four hold the name of the sensor's measurement.
  | bad_sensor_time(Text)
  | duplicate_sensor(Text)
  | unused_sensor(Text)

pub Problem is Shown {
  fn text(self) -> Text {
    match self {
      :bad_gain(name) => "the gain of '{name}' has to be a finite number other than 0"
      :bad_integral_time(name) => "the integral time of '{name}' has to be more than 0"
      :bad_range(name) => "the range of '{name}' has to be finite, with low below high"
      :out_of_range(name) => "'{name}' was given an output that's outside its range"
      :not_finite(name) => "'{name}' was given a number that isn't finite"
      :no_inputs(name) => "the selector '{name}' has no inputs"
      :duplicate_name(name) => "two blocks are named '{name}'"
      :unknown_block(name) => "no block is named '{name}'"
      :unused_block(name) => "'{name}' leads to no output"
      :circular(names) => "these blocks are wired in a circle: {names.join(", ")}"
      :bad_measurement(name) => "the measurement '{name}' is missing, not finite or out of range"
      :not_a_loop(name) => "'{name}' isn't a loop"
      :not_a_ratio(name) => "'{name}' isn't a ratio block"
      :not_fixed(name) => "that input of '{name}' comes from a block or a measurement"
      :not_in_manual(name) => "'{name}' has to be in manual for its output to be set"
      :negative_time => "a tick can't last less than no time"
      :overflow(name) => "a number in '{name}' has grown too large to hold"
      :needs_sensor(name) => "'{name}' has a safe output, but its measurement has no sensor"
      :bad_sensor_range(name) => "the sensor on '{name}' needs a finite range, with low below high"
      :bad_sensor_time(name) => "the sensor on '{name}' has a negative grace or recovery time"
      :duplicate_sensor(name) => "the measurement '{name}' has two sensors"
      :unused_sensor(name) => "'{name}' has a sensor, but no block reads that measurement"
    }
  }
}
