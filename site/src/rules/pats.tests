import random
import ./session { play, session_on }
import ./tweed { Tweed }
import ./waulking { Stroke, cloth_a }

fn counted_in(seed: u32) -> Session {
  var now = session_on(cloth_a, seed)
  for _ in 0..4 { play(edit now, :miss) }
  now
}

test "only a count's last beat has pats, and they're of the section in hand" {
  var now = session_on(cloth_a, 1)
  for _ in 0..3 {
    expect pats_of(now) is none
    play(edit now, :miss)
  }

  expect pats_of(now) == Pats { average: 700, coming: 720 }
}

test "a sung beat pats the average and the next section, whatever Effie does" (seed: u32) {
  (stroke, average, coming) =
    each((Stroke.lean, 698, 699), (Stroke.tap, 699, 699), (Stroke.miss, 699, 680))
  var now = counted_in(seed)
  expect pats_of(now) == Pats { average: 700, coming: 680 }
  play(edit now, stroke)
  expect pats_of(now) == Pats { average, coming }
}

test "the work of a beat doesn't change its own pats" {
  var now = counted_in(1)
  _ = now.advance(220)
  _ = now.press()
  _ = now.advance(400)
  expect pats_of(now) == Pats { average: 700, coming: 680 }
}

test "a verse's last beat has no pats, but a count that leads back to it does" {
  var now = counted_in(1)
  for _ in 0..31 {
    expect pats_of(now) is not none
    play(edit now, :tap)
  }

  expect pats_of(now) is none
  now.break_off()
  for _ in 0..3 { play(edit now, :miss) }
  expect pats_of(now)?.coming == now.cloth().lengths[31 % 12]
}

test "a player who follows the pats makes no mistake, though they miss and pause" (
  tweed: Tweed,
  seed: u32,
) {
  var now = Session(tweed, seed), dice = random.new(seed), is_rising = false
  while not now.is_over() {
    stroke: Stroke = if dice.below(5) == 0 { :miss } else if is_rising { :lean } else { :tap }
    if dice.below(20) == 0 {
      _ = now.advance(dice.below(600))
      if stroke == :tap { _ = now.press() }
      if now.stroke() == :tap { now.release() }
      now.break_off()
    } else {
      if pats_of(now) is some(pats) { is_rising = pats.is_rising() }
      play(edit now, stroke)
    }
  }

  expect now.waulking.choices.any(it => it.outcome.is_right())
  expect not now.waulking.choices.any(it => it.outcome.is_mistake())
}
