// What's beside the table while the song is going.
import icons { Icon }
import ../controls
import ../game
import ../music/speaker { Speaker }
import ../music/tune
import ../rules/leader
import ../rules/neighbors { Neighbor }
import ../song
import ./prompts { prompt }
import ./thump_area { ThumpArea }

pub view SongPanel() {
  <section class="panel">
    <Progress/>
    <div class="above-pad"><Syllables/><LateSound/></div>
    if game.phase == :paused { <Waiting/> } else { <Pad/> }
    <ul class="habits" aria-label="Your neighbors">
      for neighbor in Neighbor.all { <li><em>{neighbor.called}</em>" {neighbor.habit}."</li> }
    </ul>
  </section>
}

view Progress() {
  live waulking = song.now.waulking
  live needed_cm = leader.shrinking_needed(@waulking.cloth).ceil_div(10)

  <div class="progress">
    if @waulking.verse is some(verse) {
      <div class="row">
        <h2 aria-live="polite">"Verse {@waulking.sung.size + 1}: {verse.lines} lines"</h2>
        <button class="ghost small end" disabled={game.phase == :paused} on.click={game.pause()}>
          <Icon name={icons.pause}/>"Pause"
        </button>
      </div>
      <div class="lines" aria-hidden="true">
        for line in 0..verse.lines {
          <span class.sung={line < verse.line()} class.current={line == verse.line()}></span>
        }
      </div>
      <p class="needed">
        if @needed_cm > 0 { "{@needed_cm} cm still to shrink" } else { "It's short enough now" }
      </p>
    } else {
      <h2>"That'll do."</h2>
      <p class="needed">"Mòrag is unpicking the seam."</p>
    }
  </div>
}

// The line that's being sung, for anyone who wants to join in.
view Syllables() {
  // A beat begins a little before it's heard, so the light waits for it.
  live light_wait_ms = song.now.landing_ms() - 60

  <div class="syllables">
    if song.now.waulking.verse is some(verse) {
      line = tune.line_of(verse)
      <small>
        if line.is_refrain { "Everyone" } else { "Mòrag" }
      </small>
      for note in line.notes key note.start {
        <span
          class.current={song.now.is_singing() and note.is_in_beat(verse)}
          style.transition-delay="{@light_wait_ms}ms"
        >
          "{note.vocable.spelling} "
        </span>
      }
    }
  </div>
}

view LateSound() {
  var reported_ms: Size = 0

  // This goes on during a pause, which is when a player would try another device.
  task watch_delay {
    loop {
      @reported_ms = Speaker.reported_delay_ms()
      await sleep(250ms)
    }
  }

  <p class="late-sound" role="status">
    if song.now.is_sound_late(@reported_ms) {
      "Your sound is arriving late. Follow the ring, or try a speaker or wired headphones."
    }
  </p>
}

view Pad() {
  live stroke = song.now.stroke()

  <ThumpArea>
    <button
      id={controls.pad_id}
      class="plain pad"
      class.tapped={@stroke == :tap}
      class.leaned={@stroke == :lean}
      aria-label="Thump"
      autofocus
    >
      <strong>{prompt(song.now, song.feedback.timing)}</strong>
      <small>"Tap to pass, hold to lean"</small>
    </button>
  </ThumpArea>
}

view Waiting() {
  var may_start_over = false

  // These buttons take the pad's place, where the player may still be tapping.
  task let_hands_stop {
    await sleep(1500ms)
    @may_start_over = true
  }

  <div class="pad">
    <strong>"The circle waits for you"</strong>
    <div class="row">
      <button class="primary" autofocus on.click={game.play()}>"Carry on"</button>
      <button disabled={not @may_start_over} on.click={game.start_over()}>"Start over"</button>
    </div>
  </div>
}
