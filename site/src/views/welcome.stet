import ../game

pub view Welcome() {
  <section class="panel">
    <p class="lede">
      "In the Hebrides, new tweed was " <em>"waulked"</em>
      ": soaked, sewn into a loop, and thumped round a table to a song until it shrank. Your neighbors are willing, but uneven. Even it out."
    </p>
    <dl>
      <dt><span class="press"></span>"Tap"</dt>
      <dd>"Space or the table on every beat, to pass the cloth."</dd>
      <dt><span class="press long"></span>"Hold"</dt>
      <dd>"a moment longer to lean on a section that's still slack."</dd>
    </dl>
    <button class="primary" on.click={game.play()}>"Take your seat"</button>
  </section>
}
