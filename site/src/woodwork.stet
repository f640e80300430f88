// The boat without its rowers: the long prow, the hull, and the high stern with its four helmsmen.
import ./rower { Body }

pub view Woodwork() {
  <svg class="woodwork" viewBox="0 -70 1280 140" aria-hidden="true">
    <path
      class="hull"
      d="M6 0Q70 -17 136 -24Q300 -30 640 -30T1144 -25Q1205 -19 1240 -7V7Q1205 19 1144 25Q980 30 640 30T136 24Q70 17 6 0Z"
    />
    <path
      class="boards"
      d="M122 -18Q128 -21 140 -21Q300 -26 640 -26T1144 -21V21Q980 26 640 26T140 21Q128 21 122 18Q112 0 122 -18Z"
    />
    <path class="plank" d="M118 0H1144"/>
    <Prow/>
    <Stern/>
  </svg>
}

view Prow() {
  <path class="brass" d="M0 0L40 -7Q35 0 40 7Z"/>
  <path class="trim" d="M48 -7Q43 0 48 7M104 -16Q95 0 104 16"/>
  for stud in 0..4 {
    <circle class="brass" cx={56 + stud * 11} r={1.6 + F64(stud) * 0.6}/>
  }
}

// The stern rises and spreads like a cobra's hood, which gives the boat its English name.
view Stern() {
  <path class="deck" d="M1147 -21Q1190 -16 1216 -10V10Q1190 16 1147 21Z"/>
  <path class="hull" d="M1222 -8Q1246 -20 1264 -12Q1274 -6 1279 0Q1274 6 1264 12Q1246 20 1222 8Z"/>
  <path class="trim" d="M1226 -6Q1246 -16 1262 -9Q1269 -5 1273 0Q1269 5 1262 9Q1246 16 1226 6"/>
  for (x, radius) in [(1234, 2.4), (1247, 5.5), (1260, 3.0)] key x {
    <circle class="brass" cx={x} r={radius}/>
  }
  for place in 0..4 {
    <g transform="translate({1157 + place * 15} 0) scale(1 {1 - place % 2 * 2})"><Helmsman/></g>
  }
}

view Helmsman() {
  <path class="oar" d="M-5 -5L44 -40"/>
  <path class="oar-blade" d="M36 -34q8 -11 20 -16q3 1 2 4q-9 9 -22 12z"/>
  <g class="helmsman" transform="translate(0 -4)"><Body/></g>
}
