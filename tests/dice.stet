// The choices that the makers of random patches make. A seed always gives the same ones.

import random { Rng }

pub type Dice { rng: Rng }

pub fn Dice.new(seed: u64) -> Dice { Dice { rng: random.new(seed) } }

pub fn Dice.below(edit self, count: Int) -> Int { @rng.below(count) }

// Returns a number from 0 up to 1.
pub fn Dice.fraction(edit self) -> F64 { @rng.float() }

pub fn Dice.one_of<T: Copy + Owned>(edit self, choices: [T]) -> T { choices[@below(choices.size)] }

// Returns one of these words, which have spaces between them.
pub fn Dice.pick(edit self, words: Str) -> Text { @one_of(words.words().map(word => Text(word))) }

pub fn Dice.shuffle(edit self, edit lines: [Text]) { @rng.shuffle(edit lines) }
