// Thumping the Tweed, a game of keeping time with a waulking song.
import ./controls
import ./game
import ./music/speaker { BrowserSpeaker, Speaker }
import ./song
import ./views/bolts { Bolts }
import ./views/prompts { Callout, Remark }
import ./views/scene { Scene }
import ./views/song_panel { SongPanel }
import ./views/thump_area { ThumpArea }
import ./views/verdict { Verdict }
import ./views/weave
import ./views/welcome { Welcome }

with Speaker = BrowserSpeaker {}

view Page() {
  <main
    class="dark"
    class.measured={game.phase == :measured}
    on.keydown={controls.key_down(event)}
    on.keyup={controls.key_up(event)}
  >
    <weave.Patterns/>
    <header><h1>"Thumping the Tweed"</h1></header>
    <div class="stage">
      if game.phase == :measured {
        <Bolts now={song.now}/>
      } else {
        <ThumpArea>
          <Scene now={song.now} shows_chalk={song.mode.shows_chalk(song.now)}>
            if game.phase == :playing {
              <Callout now={song.now} timing={song.feedback.timing}/>
              if song.feedback.remark is some(outcome) { <Remark outcome={outcome}/> }
            }
          </Scene>
        </ThumpArea>
      }
    </div>
    match game.phase {
      :welcome => <Welcome/>
      :playing | :paused => <SongPanel/>
      :measured => <Verdict now={song.now}/>
    }
  </main>
}
