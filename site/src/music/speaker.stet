// Where the sound leaves the program. It's a port so that tests can listen in.
import browser
import random
import ../rules/session { longest_delay_ms }
import ./mix
import ./score { Cue }
import ./signal

pub port Speaker {
  play(cues: List<Cue>)

  // Silences what's playing, and what's waiting to be played.
  hush()

  // How long the device says that it takes to play a sound, or 0 if it doesn't say.
  reported_delay_ms() -> Size
}

pub data BrowserSpeaker {}

pub BrowserSpeaker is Speaker {
  fn play(self, cues: List<Cue>) {
    claim play_cues(cues) called and play_cues.calls.size == 1

    play_cues(cues)
  }

  fn hush(self) { fade_out() }

  fn reported_delay_ms(self) -> Size { ask_for_delay() }
}

data Room { context: AudioContext, input: AudioNode }

// A browser allows sound only after a click or a key press, so this is made when it's first needed.
var room: Room? = none

// Every sound since the last hush goes through this.
var fader: GainNode? = none

fn play_cues(cues: [Cue]) {
  // If the browser has sound, each cue is started once, with its own clip and at its own time.
  claim start.calls.size == cues.size or has_sound returned false
  claim before start(_, clip, _, time) {
    cue = cues[start.calls.size]
    identical(clip, mix.clip_of(cue.sound))
      and last sending_time(_) returned now
      and identical(time, time_after(now, cue.due_in_ms))
  }

  open_room()
  Room { context, input } = @room else return
  wake(context)
  output = @fader else GainNode(context)
  output.connect(input)
  @fader = output

  now = sending_time(context)
  for cue in cues {
    start(context, mix.clip_of(cue.sound), output, time_after(now, cue.due_in_ms))
  }
}

fn ask_for_delay() -> Size {
  open_room()
  Room { context, .. } = @room else return 0
  delay_reported_by(context)
}

fn open_room() {
  if @room is none and has_sound() { @room = new_room() }
}

fn has_sound() -> Bool { window.supports("AudioContext") }

// When a sound had to be started to be heard now. Sounds are sent early by as long as the device
// takes to play them, up to the longest delay that the song allows for.
fn sending_time(context: AudioContext) -> F64 {
  context.current_time - F64(min(delay_reported_by(context), longest_delay_ms)) / 1000.0
}

// A new limiter starts nearly shut and takes about this long to open, so nothing is played sooner.
const warm_up_seconds = 0.12

// Web Audio counts in seconds, from when the room was made.
fn time_after(now: F64, due_in_ms: Int) -> F64 {
  // This covers a page that has been open for a year, and a sound that's many beats away.
  claim if warm_up_seconds <= now <= 4e7 and 0 <= due_in_ms <= 60_000 {
    (1000.0 * (result - now) - F64(due_in_ms)).abs() <= 0.01
  }

  claim if now.is_finite() { result >= warm_up_seconds }

  max(warm_up_seconds, now + F64(due_in_ms) / 1000.0)
}

// Older versions of Safari don't report this.
fn delay_reported_by(context: AudioContext) -> Size {
  if not context.supports("outputLatency") { return 0 }
  (1000.0 * context.output_latency).round().to_int_clamped(0, Size.largest())
}

// A phone suspends a page's sound during a call, and doesn't always bring it back.
action wake(context: AudioContext) {
  restart if running

  await context.resume() catch _ {}
}

fn start(context: AudioContext, clip: mix.Clip, output: AudioNode, time: F64) {
  buffer = AudioBuffer(length: clip.samples.size, sample_rate: signal.sample_rate)
  buffer.copy_to_channel(clip.samples, 0)
  source = AudioBufferSourceNode(context, buffer: buffer)
  volume = GainNode(context, gain: clip.gain)
  panner = StereoPannerNode(context, pan: clip.pan)
  source.connect(volume)
  volume.connect(panner)
  panner.connect(output)
  source.start(time)
}

fn fade_out() {
  old_fader = @fader.take() else return
  old_fader.gain.set_target_at_time(0.0, old_fader.context.current_time, 0.02)
}

fn new_room() -> Room {
  context = AudioContext(latency_hint: :interactive)

  // This takes off the fizz that the browser adds as it raises the sample rate.
  input = BiquadFilterNode(context, type: :lowpass, frequency: 7000)
  walls = ConvolverNode(context, buffer: echo(context.sample_rate))
  echo_volume = GainNode(context, gain: 0.4)
  limiter = DynamicsCompressorNode(context, threshold: -6, knee: 6, ratio: 12, attack: 0.002)
  input.connect(limiter)
  input.connect(walls)
  walls.connect(echo_volume)
  echo_volume.connect(limiter)
  limiter.connect(context.destination)
  Room { context, input }
}

// The echo of a small stone room, which is noise that dies away.
fn echo(rate: F64) -> AudioBuffer {
  length = (0.8 * rate).to_int_clamped(1, 1 << 20)
  buffer = AudioBuffer(length: length, number_of_channels: 2, sample_rate: rate)
  var dice = random.new(1)
  for channel in 0..2 {
    samples =
      List.filled_by(length, at => F32((dice.float() - 0.5) * (-8.0 * F64(at) / rate).exp()))
    buffer.copy_to_channel(samples, channel)
  }

  buffer
}
