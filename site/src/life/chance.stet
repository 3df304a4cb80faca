// Random numbers, for the wasps' whims and the garden's.
import random { Rng }

// A random number from `low` to `high`.
pub fn between(edit rng: Rng, low: F32, high: F32) -> F32 { low + F32(rng.float()) * (high - low) }
