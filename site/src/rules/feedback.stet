// What the circle makes of the player's presses, from when it last counted them in after a stop.
import ./choice { Outcome }
import ./session { Timing }

// The circle stops to wait for a player who has pressed nothing for this many beats.
const patience = 8

pub type Feedback {
  // How the latest press was timed, until a count or a beat without one has gone by.
  pub readonly timing: Timing? = none,
  // What a lesson says of the latest choice, until the player presses again or lets a beat go by.
  pub readonly remark: Outcome? = none,
  // How many sung beats have ended since the player last pressed anything.
  idle_beats: Int = 0,
}

pub fn Feedback.new() -> Feedback { Feedback {} }

// A press that's beside the point has no timing, but still shows that the player is there.
pub fn Feedback.note_press(edit self, timing: Timing?) {
  if timing is not none { @timing = timing }
  @remark = none
  @idle_beats = 0
}

pub fn Feedback.note_choice(edit self, outcome: Outcome) { @remark = outcome }

pub fn Feedback.note_end_of_beat(edit self, was_sung: Bool, was_kept: Bool) {
  if not was_sung or @idle_beats > 0 { @timing = none }
  if not was_kept { @remark = none }
  if was_sung { @idle_beats += 1 }
}

pub fn Feedback.has_player_stopped(self) -> Bool { @idle_beats >= patience }
