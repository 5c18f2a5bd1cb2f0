// The loop of cloth, seen from above. The middle of the table is at the origin.
import ../rules/cloth { Section, section_count }
import ../rules/tweed { Tweed }
import ./weave { Swatch, slackness }

pub const radius = 252.0
pub const section_degrees = 360.0 / F64(section_count)

// `passes` has a fraction while the cloth is on the move.
pub view ClothLoop(lengths: List<F64>, tweed: Tweed, passes: F64) {
  <g class="cloth" transform="rotate({(passes * section_degrees).round_to(2)})">
    for section in 0..section_count {
      <Piece lengths={lengths} section={section} tweed={tweed}/>
    }
    <path
      class="seam"
      d={seam(half_width(lengths, 0, -1.0))}
      transform="rotate({section_degrees / 2.0})"
    />
  </g>
  for section in 0..section_count {
    degrees = ((passes - F64(section)) * section_degrees).round_to(2)

    // The second turn keeps the number upright.
    <g class="tag" transform="rotate({degrees}) translate(0 {radius}) rotate({-degrees})">
      <circle r="14"/>
      <text y="6">"{section + 1}"</text>
    </g>
  }
}

// A section is drawn as if it lay before the player, and is then turned to its place in the loop.
view Piece(lengths: List<F64>, section: Section, tweed: Tweed) {
  live outer = contour(lengths, section, 1.0)
  live inner = contour(lengths, section, -1.0)

  <g class="piece" transform="rotate({-F64(section) * section_degrees})">
    <path class="shadow" d={line(@outer) + line(@inner)}/>
    <Swatch outline="{line(@outer + @inner.reversed())}Z" tweed={tweed} length={lengths[section]}/>
    for across in [-0.92, -0.35, 0.3, 0.92] key "{across}" {
      <path class="trough" d={line(contour(lengths, section, across))}/>
    }
    for across in [-0.6, 0.0, 0.58] key "{across}" {
      <path class="ridge" d={line(contour(lengths, section, across))}/>
    }
  </g>
}

fn line(points: [Text]) -> Text { "M{points.join("L")}" }

// The points of a line along a section, where `across` is -1 for the inner edge and 1 for the
// outer. Slack cloth ripples.
fn contour(lengths: [F64], section: Section, across: F64) -> List<Text> {
  ripple = 7.0 * slackness(lengths[section]).powi(2)
  List.filled_by(21, step => {
    along = F64(step) / 10.0 - 1.0
    wave = (6.0 * along + 2.4 * F64(section) + 2.0 * across).sin() * (1.0 - along * along)
    distance = radius + across * half_width(lengths, section, along) + ripple * wave

    // The sections overlap a little, or a hairline would show between them.
    angle = (along * section_degrees * 0.503).to_radians()
    "{(distance * angle.sin()).to_fixed(1)} {(distance * angle.cos()).to_fixed(1)}"
  })
}

// `along` runs from -1 to 1 through the section, whose ends are eased to meet its neighbors.
fn half_width(lengths: [F64], section: Section, along: F64) -> F64 {
  neighbor = (section + (if along < 0.0 { -1 } else { 1 })).floor_mod(section_count)
  length = lengths[section] + (lengths[neighbor] - lengths[section]) * along * along / 2.0
  20.0 + 38.0 * slackness(length)
}

fn seam(half: F64) -> Text {
  List
    .filled_by(
      6,
      stitch => "M-5 {radius - half + half * (F64(stitch) + 0.2) / 3.0}l10 6m0 -6l-10 6",
    )
    .join("")
}
