.wall { display: block; width: 100%; height: var(--wall-height, 7rem) }

.sheathing { fill: light-dark(#fbf0dc, #33271a) }
.timber { fill: light-dark(#e2b471, #94703c) }
.cable { fill: none; stroke: #d9541e; stroke-width: 2.5; stroke-linecap: round }
.box { fill: light-dark(#3d74b8, #5b8fd0) }

.board { fill: light-dark(#d7d9dc, #45494f) }
.tape { fill: light-dark(#f1f2f3, #5d626a) }

.paint { fill: light-dark(#8fbcb0, #35665b) }
.trim { fill: light-dark(#fdfdfb, #cfd4d1) }
.slots { stroke: #39413f; stroke-width: 1.6; stroke-linecap: round }
