// What tells the player when to thump, and how the last thump went.
import ../rules/choice { Outcome }
import ../rules/session { Session, Timing, count_in_beats }
import ./cloth_loop
import ./motion

// The outer ring closes on the player's section just as the beat lands, and the inner one fills as
// a press turns into a lean.
pub view Rings(now: Session) {
  beats = motion.until_landing(now)

  <g transform="translate(0 {cloth_loop.radius}) rotate(-90)">
    <circle r="19"/>
    <circle r={19.0 + 60.0 * beats} opacity={1.0 - beats * beats}/>
    <circle class="weight" r="25" pathLength="1" stroke-dasharray="{motion.leaning(now)} 1"/>
  </g>
}

// The player's eyes are on the table, so whatever they need to act on is said there.
pub view Callout(now: Session, timing: Timing?) {
  if now.is_singing() and timing == :on_beat { return }
  <rect x="-112" y="119" width="224" height="42" rx="21"/>
  <text class="callout" y="148">{prompt(now, timing)}</text>
}

// This goes above the chalk, so that it covers neither the marks nor a callout.
pub view Remark(outcome: Outcome) {
  <g class="remark" class.wrong={outcome.is_mistake()}>
    <rect x="-136" y="-196" width="272" height="50" rx="25"/>
    <text y="-160">{words_for(outcome)}</text>
  </g>
}

table words_for(outcome: Outcome) -> Str {
  :lean_on_slack => "Yes, slack"
  :tap_on_tight  => "Yes, tight"
  :tap_on_slack  => "No, it was slack"
  :lean_on_tight => "No, it was tight"
  :either        => "Either will do"
}

pub fn prompt(now: Session, timing: Timing?) -> Text {
  if now.is_over() { return "Hands off" }
  if now.counts_left > 0 { return "Ready… {count_in_beats + 1 - now.counts_left}" }
  stroke = if now.hands == :raised { now.waulking.strokes.last() } else { some(now.stroke()) }
  match timing {
    none => "Thump on the beat"
    some(:early) => "Too early"
    some(:late) => "Too late"
    some(:on_beat) => if stroke == :lean { "Leaned" } else { "Tapped" }
  }
}
