// Why a call was refused. Each case holds the name of the block at fault, unless it says otherwise.
pub type Problem =
  | not_finite(Text)
  | duplicate_name(Text)
  | unknown_block(Text)
  | unused_block(Text)
  | circular(List<Text>)  // Each of these blocks feeds the next, and the last feeds the first.

pub Problem is Shown {
  fn text(self) -> Text {
    match self {
      :not_finite(name) => "'{name}' was given a number that isn't finite"
      :duplicate_name(name) => "two blocks are named '{name}'"
      :unknown_block(name) => "no block is named '{name}'"
      :unused_block(name) => "'{name}' leads to no output"
      :circular(names) => "these blocks are wired in a circle: {names.join(", ")}"
    }
  }
}
