// The notes beside the chart, and the rhythms to start from.
import ./breath
import ./frame { frame_around }
import ./inventions { Invention }
import ./player
import ./plot
import ./remarks
import ./rival { standing_of }
import ./score
import ./trial

pub view Notes() {
  live standing = if player.mode == :race {
    standing_of(player.water, player.forecast.verdict)
  } else {
    none
  }

  <section class="notes" aria-label="Notes">
    <h2>{player.water.title}</h2>
    <p>{remarks.advice(player.water)}</p>
    <div
      class="outlook"
      role="status"
      class.home={player.forecast.verdict is :home(_)}
      class.lost={@standing is some(:lost(_))}
      class.aground={player.forecast.verdict is :aground(_, _)}
    >
      <p><strong>{remarks.outlook(player.forecast, standing: @standing)}</strong></p>
      <p>{remarks.each_loop(player.rowing)}</p>
    </div>
    if player.rival is some(rival) {
      <div class="rival">
        <p>"The rival gets home in {rival.steps} steps, with an invented rhythm."</p>
        <button class="small" on.click={score.replace_rhythm(rival.rhythm)}>
          "Take the rival's rhythm"
        </button>
      </div>
    }
    if player.mode == :race { <p class="aside">{remarks.on_breath}</p> }
    <p class="aside">
      "A stroke swings the bow away from its own side: a dip by 3°, a pull by 6° and a shout by 9°. A pull pushes hardest."
    </p>
  </section>
}

pub view Inventions() {
  <section class="inventions" aria-label="Invented rhythms">
    <h2>"Invented rhythms"</h2>
    <div class="shelf">
      for invention in inventions.all { <Sketch invention={invention}/> }
    </div>
    <p class="aside">"Made up here. None is a traditional boat song."</p>
  </section>
}

// Each one shows the course that it draws on open water.
view Sketch(invention: Invention) {
  live hulls = trial.forecast(:lake, breath.as_rowed(invention.rhythm, player.mode)).hulls
  live frame = frame_around(@hulls.map(hull => hull.at))

  <button
    class="ghost"
    aria-pressed={score.plan == invention.rhythm}
    on.click={score.replace_rhythm(invention.rhythm)}
  >
    <svg viewBox={@frame.view_box()} aria-hidden="true"><path d={plot.track(@hulls)}/></svg>
    {invention.name}
  </button>
}
