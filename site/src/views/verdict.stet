// What the leader makes of the finished bolt.
import icons { Icon }
import ../game
import ../rules/choice { Choice }
import ../rules/leader
import ../rules/measure
import ../rules/session { Session }
import ../song
import ../sounding

pub view Verdict(now: Session) {
  spread = measure.spread(now.cloth())
  grade = measure.grade(spread)

  <section class="panel">
    <div>
      <p class="stars" role="img" aria-label="{grade.stars} out of 5">
        {"★".repeat(grade.stars)} <span>{"☆".repeat(5 - grade.stars)}</span>
      </p>
      <h2 tabindex="-1" autofocus>"“{grade.title}.”"</h2>
    </div>
    <p class="spread">
      "The slackest and tightest sections differ by "
      <strong>"{spread} mm"</strong>
      ". {advice(grade)}"
    </p>
    if not song.mode.saves_best { <p>"This was a lesson, so it saves no best."</p> }
    <Figures now={now}/>
    <p class="misjudged">{misjudged(now.waulking.choices)}</p>
    <p class="muted">"An even bolt sounds one note from end to end."</p>
    <div class="row">
      <button on.click={sounding.sound_out(now.woven)}>
        <Icon name={icons.volume_2}/>"Hear it before"
      </button>
      <button on.click={sounding.sound_out(now.cloth())}>
        <Icon name={icons.volume_2}/>"Hear it now"
      </button>
    </div>
    <div class="starts">
      <button
        on.click={
          sounding.stop()
          game.try_again()
        }
      >
        "Try this cloth again"
      </button>
      <button
        class="primary"
        on.click={
          sounding.stop()
          game.start_over()
        }
      >
        "Waulk another"
      </button>
    </div>
  </section>
}

fn advice(grade: measure.Grade) -> Text {
  better = measure.Grade.all.first_where(it => it.stars == grade.stars + 1)
  limit = better?.widest_spread else return "Mòrag has never seen better."
  "Bring that down to {limit} for another star."
}

view Figures(now: Session) {
  (strokes, choices) = (now.waulking.strokes, now.waulking.choices)

  <dl>
    <dt>"Off the loom"</dt>
    <dd>{meters(now.woven.total())}</dd>
    <dt>"Waulked"</dt>
    <dd>"{meters(now.cloth().total())}, for a mark of {meters(leader.wanted_total)}"</dd>
    <dt>"Beats kept"</dt>
    <dd>"{strokes.count(it => it != :miss)} of {strokes.size}"</dd>
    <dt>"Leans"</dt>
    <dd>"{strokes.count(it => it == :lean)}"</dd>
    <dt>"Lines in each verse"</dt>
    <dd>{now.waulking.sung.map(lines => "{lines}").join(", ")}</dd>
    <dt>"Right choices"</dt>
    <dd>{right_choices(choices)}</dd>
    <dt>"Leans on tight cloth"</dt>
    <dd>"{choice.count_of(choices, :lean_on_tight)}"</dd>
    <dt>"Taps on slack cloth"</dt>
    <dd>"{choice.count_of(choices, :tap_on_slack)}"</dd>
    if now.last_try is some(spread) {
      <dt>"Last try"</dt>
      <dd>"{spread} mm"</dd>
    }
  </dl>
}

fn right_choices(choices: [Choice]) -> Text {
  "{choices.count(it => it.outcome.is_right())} of {choices.count(it => it.outcome != :either)}"
}

fn misjudged(choices: [Choice]) -> Text {
  section = choice.most_misjudged(choices) else return "No section was misjudged."
  "You misjudged section {section + 1} most often."
}

fn meters(millimeters: Int) -> Text { "{(F64(millimeters) / 1000.0).to_fixed(2)} m" }

expect meters(7196) == "7.20 m"
