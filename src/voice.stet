// What the board knows about one voice.

pub type Activity = | silent

pub data Voice { activity: Activity = :silent }
