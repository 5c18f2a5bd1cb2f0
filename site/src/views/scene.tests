// That what's drawn on the table agrees with the cloth, and with what's heard.
import test_tabs { BrowserTab, css, open_tab, wait }
import ../helpers {
  SilentSpeaker, heard, open_at_first_beat, pitch_by_shade, players_pitches, shades, thump,
}
import ../music/speaker { Speaker }

with test_tabs, Speaker = SilentSpeaker {}

fn number(tab: BrowserTab, target: Str, attribute: Str) -> F64 {
  tab.attribute(target, attribute)?.to_float() else panic("it's a number")
}

test "each section has the shade of the length that it sounds" {
  tab = open_at_first_beat()
  for section in 0..12 {
    pitch = pitch_by_shade(shades(tab)[section])
    thump(tab, 80ms)
    expect players_pitches()[section] == pitch
  }
}

test "water flies from just the places whose thumps are heard" {
  tab = open_at_first_beat()
  for _ in 0..4 {
    earlier = heard().size
    wait(880ms)
    tab.press("space")
    places = heard()[earlier..].filter_map(sound => {
      :thump(it) = sound else return none
      some(Int(it.place))
    })

    wait(60ms)
    expect tab.count(css(".splash")) == places.size
    for place in places {
      expect tab.count(css(".splash[transform='rotate({30 * place})']")) == 1
    }

    wait(820ms)
  }
}

test "each name is by its owner's seat, sunwise from the player" {
  tab = open_tab("/")
  for seat, name in ["You", "Peigi", "Effie", "Mòrag", "Seonag", "Kirsty"] {
    label = css(".scene text", text: name)
    (x, y) = (number(tab, label, "x"), number(tab, label, "y"))
    angle = (60.0 * F64(seat)).to_radians()
    expect (x + 392.0 * angle.sin()).hypot(y - 392.0 * angle.cos()) < 150.0
  }
}

test "the ring closes on the player's section as the beat lands" {
  tab = open_at_first_beat()
  var radii = List<F64>()
  for pause in [100ms, 340ms, 360ms] {
    wait(pause)
    radii.push(number(tab, css(".scene circle[opacity]:not(.splash)"), "r"))
  }

  expect radii[0] > 65.0 and 45.0 < radii[1] < 55.0 and radii[2] < 30.0
}

test "the cloth lies on the table with its sections in order" {
  tab = open_tab("/")
  expect tab.texts(css(".tag")).join(" ") == "1 2 3 4 5 6 7 8 9 10 11 12"

  // The second section and its number wait on the player's right.
  expect tab.attribute(css(".piece:nth-of-type(2)"), "transform") == "rotate(-30)"
  expect tab.texts(css(`.tag[transform^="rotate(-30)"]`)) == ["2"]
}

test "the chalk picks out the section that's in the player's hands" {
  tab = open_at_first_beat()
  for _ in 0..2 { thump(tab, 80ms) }
  wait(60ms)
  expect tab.texts(css(".gauge .in-hand")) == ["3"]
  expect tab.texts(css(`.tag[transform^="rotate(0)"]`)) == ["3"]
}
