// A helper for the tests that draw their inputs.
import random { Rng }

pub fn pick<T: Copy>(edit rng: Rng, items: [T]) -> T {
  rng.choice(items) else panic("there's always a choice")
}
