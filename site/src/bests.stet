// The most even bolt that has been made of each tweed in this browser.
import json { Json }
import storage
import ./rules/mode { Mode }
import ./rules/tweed { Tweed }

// The keys are a tweed's name, such as "crotal" or "crotal by ear".
data Bests { spreads: Map<Text, Int> = Map() }
Bests is Json

live saved = storage.slot("bests", Bests {})

fn key_of(tweed: Tweed, mode: Mode) -> Text {
  if mode == :by_ear { "{tweed.name} by ear" } else { "{tweed.name}" }
}

pub fn spread_of(tweed: Tweed, mode: Mode) -> Int? { @saved.value.spreads.get(key_of(tweed, mode)) }

pub fn record(tweed: Tweed, mode: Mode, spread: Int) {
  key = key_of(tweed, mode)
  @saved.change(it => it.spreads[key] = min(spread, it.spreads.get(key) else spread))
}
