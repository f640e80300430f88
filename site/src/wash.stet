// The water that slides past the big boat, as far as the strokes have pushed it.
import ./player
import ./plot

pub view Wash() {
  <svg
    class="wash"
    viewBox="0 -70 1280 140"
    aria-hidden="true"
    style.stroke-dashoffset="{-3.0 * plot.size_of(player.run.distance())}px"
    style.transition-duration="{player.glide_ms}ms"
  >
    <path
      class="tint"
      d="M-4 0Q50 -30 140 -64Q640 -76 1150 -68Q1290 -60 1290 0Q1290 60 1150 68Q640 76 140 64Q50 30 -4 0Z"
    />
    <path
      class="near"
      d="M4 -4Q70 -24 140 -33Q640 -44 1150 -34L1284 -26M4 4Q70 24 140 33Q640 44 1150 34L1284 26"
    />
    <path
      class="far"
      d="M20 -13Q70 -36 140 -63Q640 -74 1150 -66L1260 -54M20 13Q70 36 140 63Q640 74 1150 66L1260 54"
    />
  </svg>
}
