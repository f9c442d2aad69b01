// What decides when the board tunes a voice by itself.

pub type Percent = Int where 0 <= it <= 100

pub data Upkeep {
  step: Percent = 0,  // 0 means that upkeep is off
  warmth: Percent = 0,
}

pub fn Upkeep.is_on(self) -> Bool { @step > 0 }
