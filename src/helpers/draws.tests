// Drawing a test's input from its seed.
import random { Rng }

pub fn pick<T: Copy>(edit rng: Rng, items: [T]) -> T {
  rng.choice(items) else panic("there's something to pick")
}
