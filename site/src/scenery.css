g { stroke-width: 1.6; stroke-linejoin: round }
.palm { fill: #a9c48a; stroke: #6c9160 }
.hut { fill: #e2b093; stroke: #a5674a }
.paddy { fill: rgb(190 205 120 / 0.2); stroke: rgb(125 150 80 / 0.3) }
.lily { fill: #b9d5ac; stroke: #8bb08a }
