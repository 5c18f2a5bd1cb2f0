// The three kinds of song, and the help that each gives. A session doesn't know which it's in, so
// none of that help can change the cloth.
import ./session { Session }

pub table Mode | has_pats: Bool | has_remarks: Bool | saves_best: Bool {
  chalk        | false          | false             | true
  by_ear       | true           | false             | true
  lesson       | true           | true              | false
}

// Whether the chalk marks and the shades are on show.
pub fn Mode.shows_chalk(self, now: Session) -> Bool {
  claim result == (self == :chalk or (self == :lesson and now.waulking.sung.size == 0))

  match self {
    :chalk => true
    :by_ear => false
    :lesson => now.waulking.sung.is_empty()
  }
}

// A song that saves a best has no remarks, and none that's played by ear ever shows its chalk.
pub proof fn a_best_by_ear_has_no_help_for_the_eye(mode: Mode, now: Session) {
  claim if mode.saves_best {
    not mode.has_remarks and (mode == :chalk or not mode.shows_chalk(now))
  }
}
