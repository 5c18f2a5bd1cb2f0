// Thumping the Tweed, a game of keeping time with a waulking song.
import ./controls
import ./game
import ./music/speaker { BrowserSpeaker, Speaker }
import ./song
import ./views/bolts { Bolts }
import ./views/prompts { Callout, Remark }
import ./views/scene { Scene }
import ./views/song_panel { SongPanel }
import ./views/thump_area { ThumpArea }
import ./views/verdict { Verdict }
import ./views/weave
import ./views/welcome { Welcome }

with Speaker = BrowserSpeaker {}

view Page() {
  <main
    class="dark"
    class.measured={game.phase == :measured}
    on.keydown={key_down(event)}
    on.keyup={key_up(event)}
  >
    <weave.Patterns/>
    <header><h1>"Thumping the Tweed"</h1></header>
    <div class="stage">
      if game.phase == :measured {
        <Bolts now={song.now}/>
      } else {
        <ThumpArea>
          <Scene now={song.now} shows_chalk={song.mode.shows_chalk(song.now)}>
            if game.phase == :playing {
              <Callout now={song.now} timing={song.feedback.timing}/>
              if song.feedback.remark is some(outcome) { <Remark outcome={outcome}/> }
            }
          </Scene>
        </ThumpArea>
      }
    </div>
    match game.phase {
      :welcome => <Welcome/>
      :playing | :paused => <SongPanel/>
      :measured => <Verdict now={song.now}/>
    }
  </main>
}

fn key_down(event: KeyEvent) {
  if event.key == "Escape" { game.pause() }
  if not is_for_thumping(event) { return }
  if game.phase == :playing or event.repeat { event.prevent_default() }
  if not event.repeat { controls.press(:key(event.key), event.time_stamp) }
}

// During the song, Space thumps even if another button has the focus, but Enter works that button.
// Enter's repeats don't, or a key that was kept down would carry on as soon as the song paused.
fn is_for_thumping(event: KeyEvent) -> Bool {
  if event.key == " " { return true }
  if event.key != "Enter" or game.phase is :welcome | :measured { return false }
  event.repeat or not Window.find("button:not(.pad)", "").any(((_, has_focus)) => has_focus)
}

fn key_up(event: KeyEvent) {
  if event.key == " " and game.phase == :playing { event.prevent_default() }
  controls.release(:key(event.key), event.time_stamp)
}
