/* It has a layer of its own, so that its flow doesn't repaint the crew. */
.wash {
  position: absolute;
  inset: 0;
  width: 100%;
  height: 100%;
  overflow: visible;
  will-change: transform;
  transition: stroke-dashoffset linear;
}

.tint { fill: rgb(140 200 200 / 0.28) }
.near, .far { fill: none; stroke: #6fa6a6; stroke-linecap: round }
.near { stroke-dasharray: 46 28 9 44 22 61 }
.far { stroke-dasharray: 18 70 54 33 6 90 }

@media (prefers-reduced-motion: reduce) {
  .near, .far { stroke-dashoffset: 0 }
}
