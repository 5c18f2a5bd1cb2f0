// The six at the table. Each is drawn in the player's seat, and then turned to her own.
import ../rules/cloth { Force, Place }
import ../rules/neighbors { Neighbor }
import ../rules/session { Session }
import ./cloth_loop { radius, section_degrees }
import ./motion

data Dress { shawl: Literal, hair: Literal }

table dress_of(neighbor: Neighbor) -> Dress {
  :peigi  => Dress { shawl: "#5f7a52", hair: "#a5502a" }
  :effie  => Dress { shawl: "#5c7ba0", hair: "#d1ae6c" }
  :morag  => Dress { shawl: "#963c38", hair: "#cfcac2" }
  :seonag => Dress { shawl: "#7b5a8c", hair: "#33262a" }
  :kirsty => Dress { shawl: "#3f7d7c", hair: "#8d8378" }
}

const players_dress = Dress { shawl: "#d9a441", hair: "#59381f" }

fn degrees(place: Place) -> F64 { F64(place) * section_degrees }

pub view People(now: Session) {
  live sway = motion.sway(now)
  live lift = motion.lift(now)

  <Splashes now={now}/>
  for neighbor in Neighbor.all {
    <Person place={neighbor.place} dress={dress_of(neighbor)} sway={@sway} lift={@lift}/>
    <Name place={neighbor.place} name={neighbor.called}/>
  }
  <Person place={0} dress={players_dress} sway={@sway} lift={players_lift(now)}/>
  <Name place={0} name="You"/>
}

fn players_lift(now: Session) -> F64 {
  if now.hands is not :pressing(_, _) { 0.9 } else if now.stroke() == :lean { -0.6 } else { 0.0 }
}

view Person(place: Place, dress: Dress, sway: F64, lift: F64) {
  x = -14.0 * sway
  y = 362.0 + 12.0 * lift

  <g transform="rotate({degrees(place)})">
    for side in [-1, 1] {
      <Arm side={F64(side)} body_x={x} body_y={y} color={dress.shawl} sway={sway} lift={lift}/>
    }
    <g transform="translate({x} {y}) rotate({-12.0 * sway})">
      <path class="shoulders" d={shoulders} fill={dress.shawl}/>
      <path d={shoulders} fill="url(#herringbone)" opacity="0.3"/>
      <g transform="translate(0 {6.0 * lift - 8.0})">
        <path class="skin" d="M-20 -8Q-18 -27 -5 -29Q0 -38 5 -29Q18 -27 20 -8Z"/>
        <circle class="hair" cy="29" r="13" fill={dress.hair}/>
        <path
          class="hair"
          d="M0 -19Q-22 -30 -26 0A26 26 0 0 0 26 0Q22 -30 0 -19Z"
          fill={dress.hair}
        />
        <path class="strands" d="M0 -19V10M-4 -14Q-22 -4 -8 20M4 -14Q22 -4 8 20M-6 32q6 6 12 0"/>
      </g>
    </g>
  </g>
}

const shoulders = "M-58 0Q-56 -20 0 -18Q56 -20 58 0Q56 34 0 46Q-56 34 -58 0Z"

// `side` is -1 for the left arm and 1 for the right.
view Arm(side: F64, body_x: F64, body_y: F64, color: Literal, sway: F64, lift: F64) {
  angle = (9.0 * side - 0.55 * section_degrees * sway).to_radians()
  reach = radius + 16.0 + 10.0 * lift
  (x, y) = (reach * angle.sin(), reach * angle.cos())
  sleeve = "M{body_x + 44.0 * side} {body_y}Q{(body_x + x) / 2.0 + 48.0 * side} {(body_y + y) / 2.0} {x} {y + 10.0}"

  <g transform="translate({x} {y}) rotate({-20.0 * side - 20.0 * sway}) scale({1.0 + 0.2 * lift})">
    <ellipse class="skin" cx={-11.0 * side} cy="-4" rx="5" ry="8"/>
    <rect class="skin" x="-11" y="-24" width="22" height="32" rx="9"/>
    <path class="strands" d="M-5 -22v9M0 -23v10M5 -22v9"/>
  </g>
  <path class="sleeve-edge" d={sleeve}/>
  <path class="sleeve" d={sleeve} stroke={color}/>
}

// A name goes beside its owner, on whichever side has room.
view Name(place: Place, name: Str) {
  angle = (degrees(place) + (if place is 4 | 10 { 19.0 } else { -19.0 })).to_radians()

  <text x={-392.0 * angle.sin()} y={392.0 * angle.cos() + 7.0}>{name}</text>
}

view Splashes(now: Session) {
  live thumps = now.waulking.neighbors_thumps()

  age = motion.splash(now) else return

  for thump in @thumps key thump.place {
    <Splash place={thump.place} force={thump.force} age={age}/>
  }
  if now.stroke() != :miss {
    <Splash place={0} force={now.stroke().force} age={age}/>
  }
}

// The harder the thump, the farther the water flies.
view Splash(place: Place, force: Force, age: F64) {
  size = F64(force).sqrt()

  <circle
    class="splash"
    transform="rotate({degrees(place)})"
    cy={radius}
    r={18.0 + 30.0 * size * age.sqrt()}
    pathLength="13"
    stroke-width={3.0 + 2.5 * size}
    opacity={1.0 - age * age}
  />
}
