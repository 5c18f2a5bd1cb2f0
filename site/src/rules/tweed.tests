import ./measure
import ./waulking { Stroke, Waulking }

type Style = taps | leans | guesses | listens

fn play_through(tweed: Tweed, seed: u32, style: Style) -> Waulking {
  var game = Waulking(tweed.weave(seed), seed), dice = random.new(seed)
  while game.verse is not none {
    leans = match style {
      :taps => false
      :leans => true
      :guesses => dice.chance(0.4)
      :listens => F64(game.cloth.length_at(0)) > measure.average(game.cloth) + 2.0
    }

    game.play_beat(if leans { Stroke.lean } else { Stroke.tap })
  }

  game
}

fn spreads(tweed: Tweed, style: Style) -> List<Size> {
  List.filled_by(15, seed => measure.spread(play_through(tweed, u32(seed), style).cloth)).sorted()
}

test "leaning on the slack sections evens a tweed, and no thoughtless way of playing does" {
  tweed = each(Tweed.crotal, Tweed.heather, Tweed.minch)
  careful = spreads(tweed, :listens)
  expect careful.all(spread => measure.grade(spread).stars >= 3)
  expect careful.count(spread => measure.grade(spread).stars == 5) >= 5

  careless = spreads(tweed, each(Style.taps, Style.leans, Style.guesses))
  expect careless.all(spread => measure.grade(spread).stars <= 2)
}

// If every flaw is as tight as it can be, each section is 675 mm, which leaves 90 cm to take out.
test "every tweed needs a first verse of six lines or more" (tweed: Tweed, seed: u32) {
  expect (Waulking(tweed.weave(seed), seed).verse?.lines else 0) >= 6
}

test "the song quickens, up to a limit" {
  expect (Tweed.crotal.beat_ms(0), Tweed.crotal.beat_ms(2), Tweed.minch.beat_ms(9))
    == (880, 840, 640)
}
