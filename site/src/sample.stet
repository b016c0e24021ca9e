// The paper that the page opens with, which has every kind of giveaway.

pub const text: Str = embed "sample.txt"
