import ./listening { brightness, heard_hertz, heard_seconds, is_clean }

test "every lean's worth of tightening makes a thump duller, lower and shorter" {
  length = 550 + 10 * each(0..22)
  (slacker, tighter) = (thump(tone.tone_of(length)), thump(tone.tone_of(length - 10)))
  expect brightness(tighter) < brightness(slacker)
  expect heard_hertz(tighter) < 0.95 * heard_hertz(slacker)
  expect tighter.size < slacker.size
}

test "slack cloth rings on for over twice as long as felt" {
  expect heard_seconds(thump(tone.tone_of(760))) > 2.0 * heard_seconds(thump(tone.tone_of(540)))
}

test "a finished section sounds a D" {
  expect 145.0 < heard_hertz(thump(tone.tone_of(600))) < 149.0
}

test "no sound clicks or clips" {
  struck = tone.tone_of(each(540, 650, 760))
  expect is_clean(thump(struck)) and is_clean(squeeze(struck)) and is_clean(knock())
  expect is_clean(pat(struck))
}

// As for a thump, 600 mm is a D and each 75 mm is an octave.
test "a pat has the pitch of its length, and lasts 150 ms at most" {
  length = 540 + 20 * each(0..12)
  samples = pat(tone.tone_of(length))
  expect 0.98 < heard_hertz(samples) / (147.0 * (F64(length - 600) / 75.0).exp2()) < 1.02
  expect F64(samples.size) / sample_rate <= 0.15
}
