// Helpers for putting words together.
import random { Rng }

pub fn pick<T: Copy>(edit rng: Rng, choices: [T]) -> T {
  rng.choice(choices) else panic("there's nothing to choose from")
}

pub fn capitalized(text: Str) -> Text {
  first = text.first_bytes(1)
  "{first.upper_ascii()}{text[first.size..]}"
}

expect capitalized("the Bear exits") == "The Bear exits" and capitalized("") == ""
