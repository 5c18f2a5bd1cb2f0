// The room, seen from the rafters.
import ../rules/measure
import ../rules/session { Session }
import ./cloth_loop { ClothLoop }
import ./gauge { Gauge }
import ./motion
import ./people { People }
import ./prompts { Rings }

const table_radius = 326.0

pub view Scene(now: Session, shows_chalk: Bool, children: view()) {
  live shown = now.cloth()
  live average = measure.average(@shown)

  // With no chalk, every section is drawn alike, so that its width and shade give nothing away.
  live lengths = @shown.lengths.map(length => if shows_chalk { F64(length) } else { @average })

  <svg
    class="scene"
    viewBox="-410 -440 820 880"
    role="img"
    aria-label="A loop of tweed on a round table"
  >
    <Table/>
    if shows_chalk { <Gauge shown={@shown}/> } else { <Lamp/> }
    <ClothLoop lengths={@lengths} tweed={now.tweed} passes={motion.travel(now)}/>
    <People now={now}/>
    if not now.is_over() { <Rings now={now}/> }
    children()
  </svg>
}

// An iron oil lamp, which stands where the chalk marks would be.
view Lamp() {
  <radialGradient id="glow">
    <stop offset="0" stop-color="#ffd27a" stop-opacity="0.55"/>
    <stop offset="0.4" stop-color="#ffb347" stop-opacity="0.16"/>
    <stop offset="1" stop-color="#ffb347" stop-opacity="0"/>
  </radialGradient>
  <path class="lamp" d="M0 -62Q44 -20 38 10Q32 36 6 40V72H-6V40Q-32 36 -38 10Q-44 -20 0 -62Z"/>
  <path class="oil" d="M0 -46Q32 -14 27 8Q22 28 0 29Q-22 28 -27 8Q-32 -14 0 -46Z"/>
  <circle cy="-62" r="140" fill="url(#glow)"/>
  <path class="flame" d="M0 -92Q22 -54 0 -50Q-22 -54 0 -92Z"/>
  <text class="hint" y="116">"lean when the pats rise"</text>
}

view Table() {
  <radialGradient id="lamplit-wood">
    <stop offset="0" stop-color="#5d4630"/>
    <stop offset="1" stop-color="#3a2a1c"/>
  </radialGradient>
  <circle class="table-shadow" cy="8" r={table_radius + 10.0}/>
  <circle class="table" r={table_radius} fill="url(#lamplit-wood)"/>
  for line in -17..=17 {
    x = F64(line) * 18.0 + 9.0
    y = (table_radius * table_radius - x * x).sqrt()
    if line % 5 == 0 {
      <path class="joint" d="M{x} {-y}V{y}"/>
    } else {
      <path class="grain" d="M{x} {-y}Q{x + 14.0 * x.sin()} {-y / 2.0} {x} 0T{x} {y}"/>
    }
  }
}
