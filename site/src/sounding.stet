// Thumping along some cloth outside the song, just to hear it.
import ./music/score { Cue }
import ./music/speaker { Speaker }
import ./rules/cloth { Cloth, Length, Section, section_count }
import ./rules/tone { tone_of }
import ./rules/waulking { Stroke, Thump }

// The cloth that's being sounded, and the section that was struck last.
pub var struck: (Cloth, Section)? = none

pub fn strike(length: Length) {
  thump = Thump { place: 0, force: Stroke.tap.force, tone: tone_of(length) }
  Speaker.play([Cue { sound: :thump(thump) }])
}

pub action sound_out(bolt: Cloth) {
  restart if running

  for section in 0..section_count {
    @struck = (bolt, section)
    strike(bolt.lengths[section])
    await sleep(260ms)
  }

  @struck = none
}

pub fn stop() {
  sound_out.stop()
  @struck = none
}
