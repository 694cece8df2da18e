.chart { display: block; width: 100%; }
text { text-anchor: middle; }
.hint { fill: var(--muted-foreground); font: italic 19px var(--font-heading); }
.line { stroke: #c9a064; stroke-width: 5; }
.room { fill: var(--card); stroke: #a5733a; stroke-width: 2; }
.crossing { fill: var(--card); stroke: var(--foreground); stroke-width: 2; }
.counted { fill: var(--foreground); animation: bite 0.4s ease-out; }

.bracket {
  fill: none;
  stroke: var(--twine);
  stroke-width: 3.5;
  stroke-dasharray: 1 1;
  animation: draw 0.35s ease-out;
}

.aside { opacity: 0.25; }
.tile { cursor: default; user-select: none; }
.gone { opacity: 0.25; stroke-width: 2; transition: opacity 0.4s; }

.tile rect { fill: var(--card); stroke: #c9a064; stroke-width: 1.5; }
.tile text { fill: var(--foreground); font-size: 20px; font-weight: 700; }
.paired rect { fill: color-mix(in srgb, var(--twine) 22%, var(--card)); stroke: var(--twine); stroke-width: 2.5; }

@keyframes bite {
  from { stroke-width: 14; }
}

@keyframes draw {
  from { stroke-dashoffset: 1; }
}
