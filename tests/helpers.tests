import random
import sparsegrid { Assumption }

pub type Axes = Int where 1 <= it <= 4
pub type Depth = Int where 1 <= it <= 4

pub fn between(low: F64, high: F64) -> Assumption { Assumption { name: "x", low, high } }

// Ranges of very different sizes, whose ticks have to be rounded.
pub fn any_assumptions(count: Int, seed: Int) -> List<Assumption> {
  var rng = random.new(seed)
  List.filled_by(count, _ => {
    low = (rng.float() - 0.5) * 10.0.powi(rng.below(7))
    between(low, low + (rng.float() + 0.1) * 10.0.powi(rng.below(7) - 2))
  })
}

pub fn any_values(assumptions: [Assumption], seed: Int) -> List<F64> {
  var rng = random.new(seed)
  assumptions.map(range => range.low + (range.high - range.low) * rng.float())
}
