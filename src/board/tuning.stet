// Which voices need tuning, and when their calibrations start or are interrupted.
part of board

// This does nothing to a retired voice.
pub fn Board.request_tuning(edit self, index: Size) {
  require index < @voices.size
  claim keeps_playing(old @voices, @voices)
  claim @voices[index].is_requested or @voices[index].is_retired()
  claim every i, was in old @voices { i == index or identical(@voices[i], was) }

  @voices[index].is_requested = not @voices[index].is_retired()
}

pub fn Board.set_step(edit self, step: Percent) {
  claim @upkeep.step == step and keeps_playing(old @voices, @voices)

  // A new step does nothing to the voices but interrupt a calibration that's no longer needed.
  claim every i, was in old @voices {
    if was.is_calibrating() and not was.needs_tuning(@upkeep) {
      @voices[i].activity is :silent and @voices[i].outcome is :interrupted
    } else {
      identical(@voices[i], was)
    }
  }

  upkeep = Upkeep { ..@upkeep, step }
  unneeded = @voices.find_where(voice => voice.is_calibrating() and not voice.needs_tuning(upkeep))
  if unneeded is some(index) { @interrupt_calibration(index) }
  @upkeep = upkeep
}

// The board never cools.
pub fn Board.warm_to(edit self, warmth: Percent) {
  require warmth >= @upkeep.warmth
  claim @upkeep.warmth == warmth and identical(@voices, old @voices)

  @upkeep.warmth = warmth
}

// When the wait before tuning will end, or none if it's over.
pub fn Board.wait_end(self) -> Duration? {
  if @uptime < @tuning_starts { @tuning_starts } else { none }
}

// Gives the counter, if it's free, to the waiting voice that has been silent longest, so that a
// caller who keeps asking for tuning can't starve the last voices.
pub fn Board.start_calibration(edit self) {
  claim keeps_playing(old @voices, @voices)

  // Once the wait is over, the counter isn't left idle while a silent voice needs it.
  claim if (old @voices).any(voice => voice.needs_tuning(@upkeep) and voice.activity is :silent) {
    @uptime < @tuning_starts or @voices.any(voice => voice.is_calibrating())
  }

  if @wait_end() is not none { return }
  if @voices.any(voice => voice.is_calibrating()) { return }
  index = first_by_stamp(@voices, voice => voice.is_ready_to_tune(@upkeep)) else return
  begin(edit @voices[index], :calibrating(Calibration(@upkeep.warmth)), edit @last_stamp)
}

// If the voice is being calibrated, it goes back to wait behind the others that need tuning.
pub fn Board.interrupt_calibration(edit self, index: Size) {
  require index < @voices.size
  claim keeps_playing(old @voices, @voices)
  claim not @voices[index].is_calibrating()

  edit voice = @voices[index]
  if not voice.is_calibrating() { return }
  voice.outcome = :interrupted
  begin(edit voice, :silent, edit @last_stamp)
}
