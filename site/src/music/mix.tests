import ../rules/neighbors { Neighbor }
import ../rules/tone { tone_of }
import ../rules/waulking { Thump }
import ./listening { heard_hertz }
import ./tune { Vocable }

fn thump_at(place: Place, force: cloth.Force = 1, length: cloth.Length = 600) -> Thump {
  Thump { place, force, tone: tone_of(length) }
}

fn voice_of(singer: Neighbor, vocable: Vocable = :ho) -> Clip {
  clip_of(:voice(Voice { singer, vocable, pitch: 57, ms: 300 }))
}

// A finished section sounds a D, and each 75 mm of slack is another octave.
test "a thump has the pitch of its section, whoever gives it" {
  (length, hertz) = each((600, 147.0), (675, 294.0), (750, 588.0))
  clip = clip_of(:thump(thump_at(2 * each(0..6), length: length)))
  expect 0.98 < heard_hertz(clip.samples) / hertz < 1.02
}

test "a lean's squeeze starts on its section's note, and sags" {
  (length, hertz) = each((600, 147.0), (675, 294.0))
  samples = clip_of(:squeeze(thump_at(0, length: length))).samples
  (start, end) = (heard_hertz(samples[..1200]), heard_hertz(samples[samples.size - 1800..]))
  expect 0.95 < start / hertz < 1.02 and end < 0.95 * start
}

test "the player's thump is louder than all that the neighbors can do at once" {
  hardest = Neighbor.all.map(it => thump_at(it.place, force: if it == :effie { 6 } else { 3 }))
  var din = 0.0, singing = 0.0
  for thump in hardest { din += clip_of(:thump(thump)).gain }
  for singer in Neighbor.all { singing += voice_of(singer).gain }
  own = clip_of(:thump(thump_at(0)))
  expect own.gain > din and own.gain > 2.0 * singing and own.pan == 0.0
}

test "a harder thump is louder, and the leader is heard over the others and their humming" {
  gains = [1, 3, 6].map(force => clip_of(:thump(thump_at(4, force: u8(force)))).gain)
  expect gains[0] < gains[1] < gains[2]
  expect voice_of(:peigi, vocable: :mm).gain < voice_of(:peigi).gain < voice_of(:morag).gain
}

test "a neighbor's voice and her thump both come from her seat" {
  (neighbor, pan) = each((Neighbor.peigi, -0.7), (Neighbor.morag, 0.0), (Neighbor.seonag, 0.7))
  expect (voice_of(neighbor).pan - pan).abs() < 0.05
  expect clip_of(:thump(thump_at(neighbor.place))).pan == voice_of(neighbor).pan
}

test "a note is sung at its pitch, to its syllable and for its length" {
  samples = voice_of(:morag).samples
  expect 0.97 < heard_hertz(samples) / 220.0 < 1.03 and samples.size == 7200
  expect samples != voice_of(:morag, vocable: :hi).samples
}

// The energy of a sound's loudest 30 ms.
fn loudest(clip: Clip) -> F64 {
  var most = 0.0
  for chunk in clip.samples.chunks(720) {
    var energy = 0.0
    for sample in chunk { energy += (clip.gain * F64(sample)).powi(2) }
    most = max(most, energy)
  }

  most
}

test "a pat is softer than the player's thump, and louder than all five voices" {
  length = 540 + 10 * each(0..23)
  (pat, own) = (clip_of(:pat(tone_of(length))), clip_of(:thump(thump_at(0, length: length))))
  var singing = 0.0
  for singer in Neighbor.all { singing += loudest(voice_of(singer)) }
  expect 2.0 * pat.gain < own.gain and 2.0 * singing < loudest(pat) < loudest(own)
}
