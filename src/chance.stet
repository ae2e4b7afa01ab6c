// Drawing at random, for the code that makes up a summer and its plays.
import random { Rng }

// There has to be at least one choice.
pub fn pick<T: Copy>(edit rng: Rng, choices: [T]) -> T {
  rng.choice(choices) else panic("there's nothing to choose from")
}
