// The three kinds of song, and the help that each gives. A session doesn't know which it's in, so
// none of that help can change the cloth.
import ./session { Session }

pub table Mode | has_pats: Bool | saves_best: Bool {
  chalk | false | true
  by_ear | true | true
  lesson | true | false
}

// Whether the chalk marks and the shades are on show.
pub fn Mode.shows_chalk(self, now: Session) -> Bool {
  claim result == (self == :chalk or (self == :lesson and now.waulking.sung.size == 0))

  match self {
    :chalk => true
    :by_ear => false
    :lesson => now.waulking.sung.is_empty()
  }
}
