// Where things are, part of the way through a beat.
import ../rules/session { Session, landing_ms }

// How far `time` is from `start` to `end`, from 0 to 1.
pub fn fraction(time: Int, start: Int, end: Int) -> F64 {
  (F64(time - start) / F64(end - start)).clamp(0.0, 1.0)
}

fn ease(t: F64) -> F64 { t * t * (3.0 - 2.0 * t) }

// How many sections the cloth has moved. It comes to rest just as the beat lands.
pub fn travel(now: Session) -> F64 {
  passes = F64(now.waulking.cloth.passes)
  if not now.is_passing { return passes }
  passes - 1.0 + ease(fraction(now.elapsed, 0, landing_ms))
}
