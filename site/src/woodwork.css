.woodwork { position: absolute; inset: 0; width: 100%; height: 100%; overflow: visible }

.hull { fill: #2b211c }
.boards { fill: #c39561 }
.deck { fill: #8a5a33 }
.plank { stroke: #6d4526; stroke-width: 5 }
.brass { fill: #e3b341 }
.trim { fill: none; stroke: #e3b341; stroke-width: 1.2 }
.oar { stroke: #2b211c; stroke-width: 1.6; stroke-linecap: round }
.oar-blade { fill: #c8924d; stroke: #2b211c; stroke-width: 0.8 }
.helmsman { --stroke: #fffdf5 }
