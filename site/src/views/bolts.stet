// The cloth laid out along a tape, as it was before the waulking and as it is after.
import ../rules/choice { Choice, Outcome }
import ../rules/cloth { Cloth, section_count }
import ../rules/leader
import ../rules/measure
import ../rules/session { Session }
import ../rules/tweed { Tweed }
import ../sounding
import ./weave { Swatch }

// Each kind of mistake has a sign and a column of its own, so that color isn't needed.
table Mistake | outcome: Outcome | sign: Str | called: Str            | x: F64 {
  lean        | :lean_on_tight   | "▼"       | "Leans on tight cloth" | 80.0
  tap         | :tap_on_slack    | "●"       | "Taps on slack cloth"  | 156.0
}

fn y_of(millimeters: Int) -> F64 { F64(millimeters) * 0.086 }

pub view Bolts(now: Session) {
  <svg
    viewBox="-410 -100 820 880"
    role="group"
    aria-label="The length of each section, in millimeters"
  >
    <g class="woven" transform="translate(-215 0)">
      <Bolt title="Off the loom" bolt={now.woven} tweed={now.tweed} choices={[]}/>
    </g>
    <g class="waulked" transform="translate(215 0)">
      <Bolt title="Waulked" bolt={now.cloth()} tweed={now.tweed} choices={now.waulking.choices}/>
      <Key/>
    </g>
    <Tape/>
  </svg>
}

view Bolt(title: Str, bolt: Cloth, tweed: Tweed, choices: List<Choice>) {
  <text class="title" y="-52">{title}</text>
  <text class="caption" y="-20">"sections within {measure.spread(bolt)} mm"</text>
  for section in 0..section_count {
    length = bolt.lengths[section]
    <g
      class="piece"
      class.struck={sounding.struck == some((bolt, section))}
      transform="translate(0 {y_of(bolt.lengths[..section].sum())})"
      style.animation-delay="{section * 90}ms"
    >
      <Swatch outline={outline(bolt, section)} tweed={tweed} length={F64(length)}/>
      <g transform="translate(0 {y_of(length) / 2.0})">
        <circle cx="-160" r="21"/>
        <text class="number" x="-160" y="10">"{section + 1}"</text>
        <rect x="-36" y="-18" width="72" height="36" rx="18"/>
        <text class="length" y="10">"{length}"</text>
        <Mistakes choices={choice.choices_on(choices, section)}/>
      </g>
    </g>
  }
}

view Mistakes(choices: List<Choice>) {
  for mistake in Mistake.all {
    count = choice.count_of(choices, mistake.outcome)
    if count == 0 { continue }
    <g
      class="mistakes {mistake.name}"
      role="img"
      aria-label="{mistake.called}: {count}"
      transform="translate({mistake.x} 0)"
    >
      <rect x="-36" y="-18" width="72" height="36" rx="6"/>
      <text y="10">"{mistake.sign}{count}"</text>
    </g>
  }
}

view Key() {
  for mistake in Mistake.all {
    <text class="key" x="-160" y={714 + 42 * Int(mistake)}>"{mistake.sign} {mistake.called}"</text>
  }
}

// The edges wander with the length of each section, much exaggerated so that it can be seen.
fn half_width(bolt: Cloth, section: Int) -> F64 {
  excess = F64(bolt.lengths[section.clamp(0, section_count - 1)]) - measure.average(bolt)
  0.16 * measure.average(bolt) + 55.0 * (excess / 60.0).tanh()
}

fn outline(bolt: Cloth, section: Int) -> Text {
  middle = half_width(bolt, section)
  top = (middle + half_width(bolt, section - 1)) / 2.0
  bottom = (middle + half_width(bolt, section + 1)) / 2.0
  height = y_of(bolt.lengths[section])
  "M{top} 0Q{middle} {height / 2.0} {bottom} {height}H{-bottom}Q{-middle} {height / 2.0} {-top} 0Z"
}

view Tape() {
  wanted = y_of(leader.wanted_total)

  <g aria-hidden="true">
    <rect class="tape" x="-26" width="52" height={y_of(8900)}/>
    for tenth in 1..89 {
      y = y_of(tenth * 100)
      <path class="tick" d="M-26 {y}h{if tenth % 5 == 0 { 10 } else { 5 }}"/>
      if tenth % 10 == 0 {
        <text class="meter" x="5" y={y + 6.0}>"{tenth / 10} m"</text>
      }
    }
    <path class="wanted" d="M-26 {wanted}H390"/>
    <text class="caption" x="215" y={wanted + 40.0}>"Mòrag's mark"</text>
  </g>
}
