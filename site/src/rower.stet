// One rower from above, facing left, with the keel along the bottom and the water at the top.
import ./breath { Breath, Effort, most_breath }
import ./rhythm { Stroke }

// `stroke` is what they're told to row, and `heard` is what they have just rowed. The splash goes
// by the second, so an edit can't show a stroke that wasn't heard, or hide one that was.
// There's only an `effort` in a race.
pub view Figure(stroke: Stroke, effort: Effort?, heard: Stroke) {
  live is_winded = effort is some(made) and made.stroke != stroke

  <svg
    class="figure is-{stroke.name} heard-{heard.name}"
    class.racing={effort is not none}
    class.winded={@is_winded}
    viewBox="-10.5 -70 21 70"
    aria-hidden="true"
  >
    if effort is some(made) { <Gauge breath={made.breath}/> }
    <g class="wake">
      if heard != :rest { <Splash stroke={heard}/> }
      <Mark stroke={stroke}/>
      if @is_winded { <path class="struck" d="M-7.5 -7.5l15 15m0 -15l-15 15"/> }
    </g>
    <g transform="translate(2 -12.5)">
      <path class="knees" d="M2 -2.5l-9 -1M2 3l-9 1.5"/>
      <g class="paddle">
        <path class="shaft" d="M-5 0V-20"/>
        <path class="blade" d="M-5 -16q-4 -6 -2.4 -11q2.4 -3 4.8 0q1.6 5 -2.4 11z"/>
      </g>
      <g class="body"><Body/></g>
    </g>
  </svg>
}

// Side by side, the gauges make a graph of a side's breath along the boat.
view Gauge(breath: Breath) {
  <g class="gauge" transform="translate(0 -57)">
    <rect x="-10.5" y="-13" width="21" height="13"/>
    <path d="M-10.5 0h21v{-13.0 * F64(breath) / F64(most_breath)}h-21z"/>
    <g transform="translate(0 -6.5)"><text>{breath}</text></g>
  </g>
}

view Splash(stroke: Stroke) {
  <g class="splash is-{stroke.name}">
    <circle class="ripple" r="9"/>
    <circle class="spray" r="13" pathLength="10"/>
  </g>
}

pub view Body() {
  <path class="arms" d="M0 7l-5 0.5l-2.5 -6M0 -7l-5 -2.5"/>
  <path class="shoulders" d="M-1 -8.5Q6.5 -9 6.5 0T-1 8.5Q-2.6 7 -0.5 0Q-2.6 -7 -1 -8.5Z"/>
  <ellipse class="face" cx="-2.4" rx="3.3" ry="2.8"/>
  <circle class="hair" cx="-0.9" r="3.2"/>
}

// What a stroke leaves on the water. These marks are the score, so they differ in shape and color.
pub view Mark(stroke: Stroke) {
  <g class="mark is-{stroke.name}">
    match stroke {
      :rest => <circle class="still" r="1.1"/>
      :dip => {
        <circle r="5"/>
        <circle class="solid" r="1.8"/>
      }
      :pull => {
        <circle class="solid" r="8.6"/>
        <path
          class="swirl"
          d="M0 0a1.3 1.3 0 0 1 2.4 1a3 3 0 0 1 -5.6 -1.4a4.6 4.6 0 0 1 8.4 -1.8"
        />
      }
      :shout => <path
        class="solid"
        d="M0 -12l2 7l6 -4l-3 6.5l5 2.5l-5.5 2l3 6.5l-5.5 -3.5l-2 6l-2 -6l-5.5 3.5l3 -6.5l-5.5 -2l5 -2.5l-3 -6.5l6 4z"
      />
    }
  </g>
}
