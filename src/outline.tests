// Outlines for the tests of each way to order them.
import random

pub fn shaped(count: Size, states: fn(Size) -> Size, causes: fn(Size) -> List<Size>) -> Outline {
  Outline {
    state_counts: List.filled_by(count, at => F64(states(at))),
    causes: List.filled_by(count, at => causes(at)),
  }
}

pub const tangle_target = 13

pub fn tangle(seed: u64) -> Outline {
  var sizes = random.new(seed), links = random.new(~seed)
  shaped(
    14,
    _ => 2 + sizes.below(5),
    at => {
      List.filled_by(at, cause => Size(cause)).filter(_ => links.below(4) == 0)
    },
  )
}
