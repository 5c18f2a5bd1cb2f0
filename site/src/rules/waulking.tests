fn level(length: cloth.Length) -> Waulking { Waulking([length; 12], 7) }

test "a tap and a lean both pass the cloth, and a lean works the section ten times as hard" {
  (stroke, length) = each((Stroke.tap, 699), (Stroke.lean, 690))
  var waulking = level(700)
  waulking.play_beat(stroke)
  expect waulking.cloth.section_at(0) == 1
  expect waulking.cloth.lengths[0] == length
}

test "while the player misses, the neighbors pound the same sections" {
  var waulking = level(700)
  for _ in 0..4 { waulking.play_beat(:miss) }
  lengths = waulking.cloth.lengths
  expect waulking.cloth.passes == 0

  // These are in front of Kirsty, Seonag, Mòrag and Peigi.
  expect [lengths[2], lengths[4], lengths[6], lengths[10]] == [696, 690, 694, 694]
  expect [0, 1, 3, 5, 7, 9, 11].all(section => lengths[section] == 700)
}

test "each neighbor's thump has the tone of the section in front of her" {
  var waulking = Waulking([700, 700, 700, 700, 700, 700, 700, 560, 700, 700, 700, 700], 7)
  waulking.play_beat(:tap)
  for thump in waulking.neighbors_thumps() {
    expect thump.tone.cents == if thump.place == Neighbor.morag.place { 320 } else { 2560 }
  }
}

test "harder work gets a shorter second verse" {
  (stroke, lines) = each((Stroke.tap, 7), (Stroke.lean, 5))
  var waulking = level(700)
  for _ in 0..32 { waulking.play_beat(stroke) }
  expect waulking.sung == [8]
  expect waulking.verse == Verse { lines }
}

test "however it's been played, keeping time brings the song to an end" (
  strokes: List<Stroke>,
  seed: u32,
) {
  var waulking = Waulking([760; 12], seed)
  for stroke in strokes { waulking.play_beat(stroke) }
  for _ in 0..300 { waulking.play_beat(:tap) }
  expect waulking.verse is none
  expect waulking.sung == waulking.sung.sorted().reversed()
}

fn effies_forces(seed: u32) -> List<Int> {
  var waulking = Waulking([760; 12], seed), forces = List<Int>()
  for _ in 0..64 {
    forces.push(waulking.neighbors_thumps().filter(it => it.place == 4).sum(it => Int(it.force)))
    waulking.play_beat(:tap)
  }

  forces
}

test "Effie dreams, thumps and wallops in the course of a song, and differently in the next" {
  expect Set.of(effies_forces(7)) == Set.of([0, 1, 6])
  expect effies_forces(7) != effies_forces(8)
}

test "a wallop that's heard lands on the section in front of Effie" {
  var waulking = level(700)
  while not waulking.neighbors_thumps().any(thump => thump.force == 6) { waulking.play_beat(:tap) }
  before = copy waulking.cloth
  waulking.play_beat(:miss)
  expect waulking.cloth.length_at(4) == before.length_at(4) - 6
}

pub const cloth_a: [cloth.Length; 12] = [720, 680, 700, 700, 730, 670, 700, 700, 700, 700, 700, 705]

test "each stroke is judged by its own section, as its beat begins" (seed: u32) {
  var waulking = Waulking(cloth_a, seed)
  for stroke in [Stroke.lean, :tap, :lean] { waulking.play_beat(stroke) }
  expect waulking.choices == [
    Choice { section: 0, outcome: :lean_on_slack },
    Choice { section: 1, outcome: :tap_on_tight },
    Choice { section: 2, outcome: :either },
  ]
}

test "the stroke after a miss passes the cloth, but isn't judged" (seed: u32) {
  var waulking = Waulking(cloth_a, seed)
  for stroke in [Stroke.miss, :tap, :lean] { waulking.play_beat(stroke) }
  expect waulking.choices == [Choice { section: 1, outcome: :lean_on_tight }]
}
