// The five others at the table, and the habits by which they make the cloth uneven.
import random
import ./cloth { Force, Place, Section }
import ./leader { Verse, beats_in_line }

pub table Neighbor | called: Str | place: Place | habit: Str {
  peigi            | "Peigi"     | 2            | "counts in threes, whatever the song is doing"
  effie            | "Effie"     | 4            | "daydreams, and wakes with a wallop"
  morag            | "Mòrag"     | 6            | "leads, and comes down hard as each line begins"
  seonag           | "Seonag"    | 8            | "starts every verse strongly, and soon tires"
  kirsty           | "Kirsty"    | 10           | "can't leave the seam alone"
}

// Nobody shares a place with the player, or with anyone else.
claim every a: Neighbor {
  a.place != 0 and (every b: Neighbor { a == b or a.place != b.place })
}

pub const light_force: Force = 1
pub const heavy_force: Force = 3

// The seam joins the last section to the first.
fn is_beside_seam(section: Section) -> Bool { section is 0 | 11 }

// `luck` is any number that differs from beat to beat.
pub fn Neighbor.force(self, verse: Verse, section: Section, luck: Int) -> Force {
  // Only Effie ever lets a beat go by.
  claim result > 0 or self == :effie
  claim result <= if self == :effie { 6 } else { 3 }

  is_heavy = match self {
    :peigi => verse.beat % 3 == 2
    :effie => return daydream(luck)
    :morag => verse.beat % beats_in_line == 0
    :seonag => verse.beat < 3
    :kirsty => is_beside_seam(section)
  }

  if is_heavy { heavy_force } else { light_force }
}

fn daydream(luck: Int) -> Force {
  var dice = random.new(luck)
  match dice.below(8) {
    0 => 2 * heavy_force
    1..=4 => 0
    else => light_force
  }
}
