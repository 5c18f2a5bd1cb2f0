// The first screen, which explains the game and sets it up.
import icons { Icon }
import ../bests
import ../game
import ../rules/leader
import ../rules/measure
import ../rules/tweed { Tweed }
import ../song
import ../sounding
import ./weave { Swatch }

pub view Welcome() {
  <section class="panel">
    <p class="lede">
      "In the Hebrides, new tweed was " <em>"waulked"</em>
      ": soaked, sewn into a loop, and thumped round a table to a song until it shrank. "
      "Your neighbors all have their habits, so it's up to you to make it shrink evenly."
    </p>
    <dl>
      <dt><span class="press"></span>"Tap"</dt>
      <dd>"Space or the table on every beat, as the ring closes, to pass the cloth."</dd>
      <dt><span class="press long"></span>"Hold"</dt>
      <dd>"a moment longer to lean on a section that's still slack."</dd>
      <dt>"Pats"</dt>
      <dd>
        "by ear or in a lesson sound the average, then your next section. A rising pair means slack."
      </dd>
      <dt>"Listen"</dt>
      <dd class="row">
        <button class="small" on.click={sounding.strike(measure.longest(song.now.woven))}>
          <Icon name={icons.volume_2}/>"Slack rings"
        </button>
        <button class="small" on.click={sounding.strike(leader.wanted_length)}>
          <Icon name={icons.volume_2}/>"Tight thuds"
        </button>
      </dd>
    </dl>
    <div class="tweeds" role="group" aria-label="Tweed">
      for tweed in Tweed.all { <TweedButton tweed={tweed}/> }
    </div>
    <label>
      <input
        type="checkbox"
        role="switch"
        checked={game.chosen_mode == :by_ear}
        on.change={game.set_by_ear(checked)}
      />
      "By ear alone, with no chalk marks"
    </label>
    // This lies where "Try this cloth again" was, so that a double click misses the switch.
    if song.now.last_try is not none {
      <p class="again">
        <strong>"The same cloth again"</strong>
        <small>"You've seen it now, so playing by ear would bring a new one."</small>
      </p>
    }
    <div class="starts">
      <button class="primary" on.click={game.play()}>"Take your seat"</button>
      <button on.click={game.take_lesson()}>"Take a lesson"</button>
    </div>
  </section>
}

view TweedButton(tweed: Tweed) {
  <button class="plain tweed" aria-pressed={song.now.tweed == tweed} on.click={game.choose(tweed)}>
    <svg aria-hidden="true"><Swatch outline="M0 0H240V36H0Z" tweed={tweed} length={660.0}/></svg>
    <span>{tweed.called}</span>
    <small>{tweed.pace}</small>
    if bests.spread_of(tweed, game.chosen_mode) is some(best) {
      <small class="best">"best {best} mm"</small>
    }
  </button>
}
