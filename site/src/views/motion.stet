// Where things are, part of the way through a beat.
import ../rules/session { Session }

// How far `time` is from `start` to `end`, from 0 to 1.
pub fn fraction(time: Int, start: Int, end: Int) -> F64 {
  (F64(time - start) / F64(end - start)).clamp(0.0, 1.0)
}

fn ease(t: F64) -> F64 { t * t * (3.0 - 2.0 * t) }

// How many sections the cloth has moved. It comes to rest just as the beat lands.
pub fn travel(now: Session) -> F64 {
  passes = F64(now.waulking.cloth.passes)
  if not now.is_passing { return passes }
  passes - 1.0 + ease(fraction(now.elapsed, 0, now.landing_ms()))
}

// How far the hands have swung to the left, in sections. They reach right for the next section, and
// bring it in front.
pub fn sway(now: Session) -> F64 {
  if now.elapsed < now.landing_ms() { return travel(now) - F64(now.waulking.cloth.passes) }
  if now.hands == :raised { return 0.0 }
  -ease(fraction(now.elapsed, now.beat_ms() - 260, now.beat_ms()))
}

// How high the neighbors' hands are, from 0 to 1. They rise slowly and drop fast.
pub fn lift(now: Session) -> F64 {
  if now.is_over() { return 0.0 }
  if now.elapsed < now.landing_ms() {
    return 1.0 - fraction(now.elapsed, 0, now.landing_ms()).powi(3)
  }

  ease(fraction(now.elapsed, now.landing_ms() + 140, now.beat_ms()))
}

// How far the splash from this beat has spread, or none if there isn't one.
pub fn splash(now: Session) -> F64? {
  if not now.is_singing() or now.elapsed < now.landing_ms() { return none }
  fraction(now.elapsed, now.landing_ms(), now.landing_ms() + 380)
}

// How long it is until a beat next lands, in beats.
pub fn until_landing(now: Session) -> F64 {
  F64((now.landing_ms() - now.elapsed).floor_mod(now.beat_ms())) / F64(now.beat_ms())
}

// How near the player's press is to being a lean, from 0 to 1.
pub fn leaning(now: Session) -> F64 {
  match now.hands {
    :pressing(since, leans_at) => fraction(now.elapsed, since, leans_at)
    :lifted(:lean) => 1.0
    :lifted(_) | :raised => 0.0
  }
}
