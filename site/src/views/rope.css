path { fill: none; }
.edge { stroke: #4a2f17; stroke-width: 12.5; }
.hemp { stroke: #ecc78a; stroke-width: 9; stroke-linecap: square; }
.twists { stroke: #a5733a; stroke-width: 1.7; stroke-linecap: round; }
.turn { fill: #ecc78a; stroke: #4a2f17; stroke-width: 1.8; }
.spare { fill: #fffaf0; stroke: #4a2f17; stroke-width: 2; }

.pinch { stroke: var(--twine); stroke-width: 2.5; stroke-linecap: round; }
.closed { stroke-width: 40; animation: pinch 0.45s ease-in; }

.aside { opacity: 0.25; }
.trace { stroke: var(--twine); stroke-width: 9; opacity: 0.85; }
.bead { cursor: default; user-select: none; }
.closed.slipping { animation: slip 0.9s ease-in forwards; }

.bead circle { fill: #fffaf0; stroke: #4a2f17; stroke-width: 1.5; }
.bead text { fill: #22303f; font-size: 19px; font-weight: 700; text-anchor: middle; }

@keyframes slip {
  20%, 55% { stroke-width: 52; opacity: 1; }
  38% { stroke-width: 40; }
  to { stroke-width: 28; opacity: 0; }
}

@keyframes pinch {
  from { stroke-width: 3; opacity: 0.3; }
}
