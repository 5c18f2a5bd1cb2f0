// Playing by ear on a device that's slow to play what it's sent.
import test_tabs { BrowserTab, css, open_tab, wait }
import ./helpers { open_page, turn }
import ./music/score { Cue }
import ./music/speaker { Speaker }
import ./rules/neighbors { Neighbor }

with test_tabs, Headphones = Device {}, Speaker = SlowSpeaker {}

// `beats` has the moments at which the leader's knocks and thumps are heard.
type Device { delay: Size = 0, beats: List<Moment> = [] }
shared port Headphones = Device { set_delay, reported_delay_ms, receive, heard_beats }

fn Device.set_delay(edit self, ms: Size) { @delay = ms }
fn Device.reported_delay_ms(self) -> Size { @delay }
fn Device.heard_beats(self) -> List<Moment> { @beats }

// A sound is sent early by the delay, but not before it's asked for.
fn Device.receive(edit self, cue: Cue, now: Moment) {
  if cue.sound == :knock or (cue.sound is :thump(it) and it.place == Neighbor.morag.place) {
    @beats.push(now + Duration.from_ms(max(cue.due_in_ms, @delay)))
  }
}

data SlowSpeaker {}

SlowSpeaker is Speaker {
  fn play(self, cues: List<Cue>) {
    for cue in cues { Headphones.receive(cue, Clock.now()) }
  }

  fn hush(self) {}
  fn reported_delay_ms(self) -> Size { Headphones.reported_delay_ms() }
}

// Waits until `offset` after a beat is heard. The first knock is beat 0. A fake's clock may be as
// far behind the page's as the wait that it's in, so this takes short ones.
fn wait_to_hear(beat: Int, offset: Duration) {
  while Headphones.heard_beats().size <= beat { wait(10ms) }
  wait(Headphones.heard_beats()[beat] + offset - Clock.now())
}

test "on the quick tweed, a late press on a heard beat can still be a lean or a tap" {
  set_time_limit(120s)
  Headphones.set_delay(400)
  tab = open_page(tweed: :minch)
  tab.click("Take your seat")
  for beat, (held, words) in [(290ms, "Leaned"), (200ms, "Tapped")] {
    wait_to_hear(4 + beat, 110ms)
    tab.key_down("space")
    wait(held)
    tab.key_up("space")
    expect tab.is_visible(words)
  }

  wait_to_hear(6, 0ms)
  expect turn(tab) == "rotate(60)"
  beats = Headphones.heard_beats()
  for beat in 1..beats.size { expect beats[beat] - beats[beat - 1] <= 850ms }
}

test "a delay that's reported only once sound has begun is allowed for" {
  set_time_limit(120s)
  tab = open_page(tweed: :crotal)
  tab.click("Take your seat")
  wait(200ms)
  Headphones.set_delay(300)
  wait_to_hear(4, 110ms)
  tab.press("space")
  expect tab.is_visible("Tapped")
}

test "a delay that changes during a pause is allowed for on carrying on" {
  set_time_limit(120s)
  (before, after) = each((0, 400), (400, 0))
  Headphones.set_delay(before)
  tab = open_page(tweed: :crotal)
  tab.click("Take your seat")
  wait_to_hear(5, 0ms)
  tab.click("Pause")
  Headphones.set_delay(after)
  tab.click("Carry on")
  wait_to_hear(10, 0ms)
  tab.press("space")
  expect tab.is_visible("Tapped")
}

test "a delay that changes mid-verse loses no pass, and is allowed for in the next verse" {
  set_time_limit(120s)
  tab = open_page(tweed: :crotal)
  tab.click("Take your seat")
  wait_to_hear(4, 0ms)
  tab.press("space")
  Headphones.set_delay(400)
  tab.set_frame_rate(2)
  for _ in 1..32 {
    wait(880ms)
    tab.press("space")
  }

  tab.set_frame_rate(20)
  wait_to_hear(4 + 32 + 4, 110ms)
  tab.press("space")
  expect tab.is_visible("Tapped") and turn(tab) == "rotate({30 * 32})"
}

test "the syllables wait for the beat to be heard" {
  (delay, light) = each((0, "160ms"), (400, "370ms"))
  Headphones.set_delay(delay)
  tab = open_page(tweed: :crotal)
  tab.click("Take your seat")
  style = tab.attribute(css(".syllables span:first-of-type"), "style") else ""
  expect style.contains("transition-delay: {light}")
}

const late = "Your sound is arriving late. Follow the ring, or try a speaker or wired headphones."

test "in a count or a pause, only a delay of over 400 ms is warned of, and none on the first screen" {
  delay = each(0, 200, 400, 401, 500)
  Headphones.set_delay(delay)
  tab = open_page(tweed: :minch)
  tab.click("Take your seat")
  expect tab.is_visible(late) == (delay > 400)
  tab.click("Pause")
  wait(1500ms)
  expect tab.is_visible(late) == (delay > 400)
  tab.click("Start over")
  expect not tab.is_visible(late)
}

test "the warning follows a delay that changes, even during a pause" {
  tab = open_page(tweed: :crotal)
  tab.click("Take your seat")
  Headphones.set_delay(500)
  wait(300ms)
  expect tab.is_visible(late)
  tab.click("Pause")
  Headphones.set_delay(20)
  wait(300ms)
  expect not tab.is_visible(late)
}

test "a delay that grows in a verse is warned of, until the next count takes it up" {
  set_time_limit(240s)
  tab = open_page(tweed: :crotal)
  tab.click("Take your seat")
  wait_to_hear(4, 0ms)
  tab.press("space")
  Headphones.set_delay(350)
  wait(500ms)
  expect tab.is_visible(late)

  // These taps follow the ring, which hasn't moved.
  wait(380ms)
  tab.set_frame_rate(4)
  for _ in 1..32 {
    tab.press("space")
    expect tab.is_visible("Tapped") and tab.is_visible(late)
    wait(880ms)
  }

  tab.set_frame_rate(20)
  wait(250ms)
  expect tab.is_visible("Ready… 1") and not tab.is_visible(late)
  always(
    () => not tab.is_visible(late),
    () => {
      for beat in 0..4 {
        wait_to_hear(4 + 32 + 4 + beat, 0ms)
        tab.press("space")
        expect tab.is_visible("Tapped")
      }
    },
  )
}

// Takes a seat at Crotal, and waits until the first sung beat is heard.
fn singing_with(delay: Size) -> BrowserTab {
  Headphones.set_delay(delay)
  tab = open_page(tweed: :crotal)
  tab.click("Take your seat")
  wait(100ms)
  tab.set_frame_rate(2)
  wait(3s)
  tab.set_frame_rate(20)
  wait_to_hear(4, 0ms)
  tab
}

// Gives the page half a second to notice this delay.
fn warns_of(tab: BrowserTab, delay: Size) -> Bool {
  Headphones.set_delay(delay)
  wait(500ms)
  tab.is_visible(late)
}

test "in the singing, the warning starts just over 50 ms above what's allowed for, or above 400" {
  (at_count, most) = each((0, 250), (200, 250), (300, 350), (380, 400), (400, 400))
  tab = singing_with(at_count)
  expect not warns_of(tab, most) and warns_of(tab, most + 1)
  expect not warns_of(tab, 0) and warns_of(tab, most + 1)
  tab.click("Pause")
  expect warns_of(tab, most + 1) == (most == 400)
  tab.click("Carry on")
  expect warns_of(tab, most + 1) == (most == 400)
}

type DeviceDelay = Int where 0 <= it <= 600

test "however the delay changes, a tap on the heard beat is never too late with no warning" (
  at_count: DeviceDelay,
  later: DeviceDelay,
) {
  set_time_limit(120s)
  tab = singing_with(at_count)
  Headphones.set_delay(later)

  // This is a fair tap, though not a perfect one.
  wait_to_hear(5, 50ms)
  was_warned = tab.is_visible(late)
  tab.press("space")
  expect was_warned or tab.is_visible("Tapped")
  if later <= min(at_count, 400) { expect not was_warned }
}

test "the warning is in view, covers nothing, and moves neither the table nor the pad" {
  set_time_limit(120s)
  (width, height) = each((375, 553), (320, 568), (667, 375), (1280, 800))
  tab = open_tab("/")
  tab.set_frame_rate(2)
  tab.resize(width, height)
  tab.click("Take your seat")
  for _ in ["playing", "paused"] {
    Headphones.set_delay(0)
    wait(300ms)
    (scene, pad) = (tab.bounding_box(css(".scene")), tab.bounding_box(css(".pad")))
    Headphones.set_delay(500)
    wait(300ms)
    expect (tab.bounding_box(css(".scene")), tab.bounding_box(css(".pad"))) == (scene, pad)

    warning = tab.bounding_box(css("p", text: late))
    syllables = tab.bounding_box(css(".syllables"))
    bottom = warning.y + warning.height
    expect warning.y >= syllables.y + syllables.height and bottom <= pad.y
    expect warning.y >= 0.0 and bottom <= F64(height)
    expect warning.y >= scene.y + scene.height or warning.x + warning.width <= scene.x
    tab.press("escape")
  }
}
