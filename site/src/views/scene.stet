// The room, seen from the rafters.
import ../rules/session { Session }
import ./cloth_loop { ClothLoop }
import ./gauge { Gauge }
import ./motion
import ./people { People }
import ./weave

const table_radius = 326.0

pub view Scene(now: Session) {
  live shown = now.cloth()
  live lengths = @shown.lengths.map(length => F64(length))

  <svg
    class="scene"
    viewBox="-410 -440 820 880"
    role="img"
    aria-label="A loop of tweed on a round table"
  >
    <defs>
      <weave.Patterns/>
    </defs>
    <Table/>
    <Gauge shown={@shown}/>
    <ClothLoop lengths={@lengths} tweed={now.tweed} passes={motion.travel(now)}/>
    <People now={now}/>
    if not now.is_over() { <Cue beats={motion.until_landing(now)}/> }
  </svg>
}

// A ring that closes on the player's section just as the beat lands.
view Cue(beats: F64) {
  <circle class="cue" cy={cloth_loop.radius} r="19"/>
  <circle class="cue closing" cy={cloth_loop.radius} r={19.0 + 60.0 * beats} opacity={1.0 - beats}/>
}

view Table() {
  <radialGradient id="lamplit-wood">
    <stop offset="0" stop-color="#5d4630"/>
    <stop offset="1" stop-color="#3a2a1c"/>
  </radialGradient>
  <circle class="table-shadow" cy="8" r={table_radius + 10.0}/>
  <circle class="table" r={table_radius} fill="url(#lamplit-wood)"/>
  for line in -17..=17 {
    x = F64(line) * 18.0 + 9.0
    y = (table_radius * table_radius - x * x).sqrt()
    if line % 5 == 0 {
      <path class="joint" d="M{x} {-y}V{y}"/>
    } else {
      <path class="grain" d="M{x} {-y}Q{x + 14.0 * x.sin()} {-y / 2.0} {x} 0T{x} {y}"/>
    }
  }
}
