// Chalk marks in the middle of the table, which show how each section differs from the average.
import ../rules/cloth { Cloth, section_count }
import ../rules/measure

const spacing = 26.0

pub view Gauge(shown: Cloth) {
  average = measure.average(shown)
  in_hand = shown.section_at(0)

  <g class="gauge">
    <text class="legend slack" y="-122">"slack: lean on it"</text>
    <rect class="cursor" x={x_of(in_hand) - 14.0} y="-102" width="28" height="214" rx="10"/>
    for section, length in shown.lengths key section {
      rise = rise_of(F64(length) - average)
      <line
        class="mark"
        class.slack={rise > 0.0}
        x1={x_of(section)}
        x2={x_of(section)}
        y1="0"
        y2={-rise}
      />
      <text class="label" class.in-hand={section == in_hand} x={x_of(section)} y="103">
        "{section + 1}"
      </text>
    }
    <path class="average" d="M-168 0H168"/>
    <text class="legend" y="146">"tight: just tap"</text>
  </g>
}

fn x_of(section: Int) -> F64 { spacing * (F64(section) - F64(section_count - 1) / 2.0) }

// Small differences decide the game, so they're drawn large, and large ones are squeezed to fit.
fn rise_of(millimeters: F64) -> F64 { (84.0 * (millimeters / 30.0).tanh()).round() }
