// The kinds of block, and what each does with its inputs.
import ./pi { Loop }
import ./range { Range }

pub type Kind = pi(Loop) | output(Range)

pub fn Kind.takes(self, input_count: Size) -> Bool {
  match self {
    :pi(_) | :output(_) => input_count == 1
  }
}
