// What decides when the board tunes a voice by itself.

pub type Percent = Int where 0 <= it <= 100

pub data Upkeep { warmth: Percent = 0 }
