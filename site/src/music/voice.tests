import ./listening { brightness, heard_hertz, is_clean }

test "every syllable is sung cleanly, and within half a semitone of its note" {
  (pitch, wanted) = each((57, 220.0), (69, 440.0))
  for vocable in Vocable.all {
    samples = sing(vocable, pitch, 0.3, 6)
    expect is_clean(samples)
    expect 0.972 < heard_hertz(samples) / wanted < 1.029
  }
}

test "hì is brighter than hù" {
  expect brightness(sing(:hi, 62, 0.3, 6)) > 2.0 * brightness(sing(:hu, 62, 0.3, 6))
}

test "no two singers sound quite alike" { expect sing(:o, 62, 0.1, 2) != sing(:o, 62, 0.1, 4) }
