// Thumping the Tweed, a game of keeping time with a waulking song.
import ./rules/session { Session }
import ./views/scene { Scene }

view Page() {
  <main class="dark">
    <header><h1>"Thumping the Tweed"</h1></header>
    <div class="stage"><Scene session={Session(:crotal, 1)}/></div>
  </main>
}
