// The plot in the margin: the channel, the course that the rhythm would take, and the pen's line.
import extra/zoomable { Zoom, Zoomable }
import ./channel { Channel }
import ./compass { Point, degree, length }
import ./frame { chart_size, frame_around }
import ./hull { Hull }
import ./logbook
import ./numbers
import ./player
import ./plot
import ./rhythm { Stroke }
import ./scenery { Scenery }
import ./trial { Trial }

const whole_chart = "{-chart_size / 2} {-chart_size / 2} {chart_size} {chart_size}"

// An earlier trial, as it's left in pencil.
data Course { key number: Int, hulls: List<Hull> }

live bends = player.water.legs().map(leg => leg.from).filter(point => point.y >= -length)
live earlier = logbook.entries(player.water, player.mode)

live courses =
  @earlier.map(entry => Course { number: entry.number, hulls: hull.course(entry.rowed) })

// A line on the lake can be ten times as long as a drawing, so it's only framed while picked out.
live framed = @courses.filter(course => player.water != :lake or logbook.pointed == course.number)
live pencilled = @framed.flat_map(course => places(course.hulls))

// The steps after a forecast's verdict are left out, so that the chart holds still during edits.
live dotted = places(player.forecast.hulls[..=player.forecast.judged_steps()])
live frame = frame_around(@bends + @pencilled + @dotted + places(player.run.hulls))

live standing = player.decided?.standing(player.run.channel)

fn places(hulls: [Hull]) -> List<Point> { hulls.map(hull => hull.at) }

pub view Chart() {
  <div class="sheet"><Drawing/><Stamp/></div>
}

view Drawing() {
  var zoom = Zoom.new()
  live scale = F64(chart_size) / plot.size_of(@frame.size)
  live center = (plot.size_of(-@frame.center.x), plot.size_of(@frame.center.y))

  // A line that's picked out on the lake is shown whole, even if the chart was zoomed in.
  task step_back {
    run while player.water == :lake

    loop {
      await until not @framed.is_empty()
      chosen = replace(edit @zoom, Zoom.new())
      await until @framed.is_empty()
      if @zoom.scale == 1.0 { @zoom = chosen }
    }
  }

  <div class="chart">
    <Zoomable label="The chart" fills={true} most={4.0} zoom={edit @zoom}>
      <svg viewBox={whole_chart} role="img" aria-label="The course on {player.water.title}">
        <g class="world" style.transform="scale({@scale}) translate({@center.0}px, {@center.1}px)">
          <Water water={player.water}/>
          <Scenery water={player.water}/>
          for course in @courses { <Pencil course={course}/> }
          if player.rival is some(rival) {
            <RivalBoat hull={rival.hull_after(player.run.rowed.size)}/>
          }
          <Forecast trial={player.forecast}/>
          <Ink trial={player.run}/>
          <LittleBoat hull={player.run.hull()}/>
        </g>
      </svg>
    </Zoomable>
    if not player.run.keeps_to(player.rowing) {
      moment = if @standing is none { "on the way" } else { "since the finish" }
      <p class="strayed">"Edited {moment}. The next {player.mode.noun} will follow the dots."</p>
    }
    <Numbers zoom={@zoom}/>
  </div>
}

view Stamp() {
  match player.run.verdict {
    :home(step) => <p class="stamp home" class.lost={@standing is some(:lost(_))}>
      "Home in {step}"
      if @standing is some(standing) {
        " " <small>{standing.label()}</small>
      } else if player.decided?.mode == :race {
        " " <small>"edited on the way"</small>
      }
    </p>
    :aground(_, _) => <p class="stamp">"Aground"</p>
    :open => {}
  }
}

// The water is the center line drawn with a broad round pen, which is just how `Channel.spot` sees
// it.
view Water(water: Channel) {
  live half = plot.size_of(water.half_width)

  if water.finish() is some(finish) {
    <path class="bank" d={plot.center_line(water)} stroke-width={2.0 * @half + 6.0}/>
    <path class="water" d={plot.center_line(water)} stroke-width={2.0 * @half}/>
    <path class="start" d="M{-@half} 0H{@half}"/>
    <g class="finish" transform={plot.pose(finish.from, finish.heading)}>
      <path d="M{-@half} 0H{@half}"/>
      <Buoy x={-@half}/>
      <Buoy x={@half}/>
    </g>
  } else {
    <circle class="lake" r="30000"/>
  }
}

view Buoy(x: F64) {
  <circle cx={x} r={plot.buoy_radius} stroke-width={plot.buoy_rim}/>
}

view Pencil(course: Course) {
  <g class="pencil" class.pointed={logbook.pointed == course.number}>
    <path class="line" d={plot.track(course.hulls)}/>
  </g>
}

// The numbers lie over everything, even the stamp, so they have to follow the zoom by themselves.
view Numbers(zoom: Zoom) {
  live labels = numbers.spread_out(
    @courses.map(course => numbers.label_at(@frame, course.hulls)),
    numbers.finish_of(@frame, player.water),
  )

  <svg
    class="numbers"
    viewBox={whole_chart}
    aria-hidden="true"
    style.scale="{zoom.scale}"
    style.translate="{(0.5 - zoom.x) * zoom.scale * 100.0}% {(0.5 - zoom.y) * zoom.scale * 100.0}%"
  >
    for i, trial in @earlier {
      <g
        class.pointed={logbook.pointed == trial.number}
        style.translate="{@labels[i].x}px {-@labels[i].y}px"
      >
        <circle r={numbers.disc_radius}/>
        <text>{trial.number}</text>
      </g>
    }
  </svg>
}

view Forecast(trial: Trial) {
  live judged = trial.judged_steps()

  <g class="forecast">
    <path class="judged" d={plot.track(trial.hulls[..=@judged])}/>
    <path class="after" d={plot.track(trial.hulls[@judged..])}/>
    if trial.verdict is :aground(step, _) { <Cross at={trial.hulls[step].at}/> }
  </g>
}

view Ink(trial: Trial) {
  <g class="ink">
    for stroke in [Stroke.dip, Stroke.pull, Stroke.shout] {
      <path class="ticks is-{stroke.name}" d={plot.ticks(trial.rowed, trial.hulls, stroke)}/>
    }
    <path class="line" d={plot.track(trial.hulls)}/>
    if trial.verdict is :aground(step, _) { <Cross at={trial.hulls[step].at}/> }
  </g>
}

view Cross(at: Point) {
  <path class="cross" d="M{plot.place(at)}m-13 -13l26 26m0 -26l-26 26"/>
}

view LittleBoat(hull: Hull) {
  <Afloat class="little-boat" hull={hull}>
    <path d="M0 -52Q10 -20 8 22L3 42L6 47L0 54L-6 47L-3 42L-8 22Q-10 -20 0 -52Z"/>
    <path class="benches" d="M0 -22V28"/>
    <circle cy="46" r="3"/>
  </Afloat>
}

// It's broad and pale, and lies under the dots and the ink, so both boats show in a dead heat.
view RivalBoat(hull: Hull) {
  <Afloat class="rival-boat" hull={hull}>
    <path d="M0 -54L22 -24V44H-22V-24Z"/>
    <path d="M-22 -4l22 -16l22 16M-22 22l22 -16l22 16"/>
  </Afloat>
}

view Afloat(hull: Hull, children: view(), ...g) {
  <g
    style.translate="{plot.size_of(hull.at.x)}px {plot.size_of(-hull.at.y)}px"
    style.rotate="{F64(hull.heading) / F64(degree)}deg"
    style.transition-duration="{player.glide_ms}ms"
    ...
  >
    children()
  </g>
}
