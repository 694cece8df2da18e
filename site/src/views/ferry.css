.rolling { animation: roll 3.4s ease-in-out infinite alternate; }
.hull { fill: #1c3049; stroke: #ffffff30; stroke-width: 1.5; }
.boot, .funnel, .pennant { fill: #cf4a30; }
.soot { fill: #1c2530; }
.cabin { fill: color-mix(in srgb, #fffaf0 86%, var(--sky-top)); }
.window { fill: var(--window); }
.rail { fill: none; stroke: #cf4a30; stroke-width: 4; stroke-linecap: round; }
.mast { fill: none; stroke: #e9e2d2; stroke-width: 3; stroke-linecap: round; }
.lifebuoy { fill: none; stroke: #cf4a30; stroke-width: 5; stroke-dasharray: 1.5 0.5; }
.hawse { fill: #0d1622; stroke: #d9b45c; stroke-width: 3; }
text { fill: #fffaf0; font: 600 14px var(--font-heading); letter-spacing: 4px; text-anchor: middle; }

.halyard { stroke: #e9e2d2; stroke-width: 1.5; }
.flag { fill: var(--twine); animation: unfurl 0.4s ease-out backwards; }

.smoke {
  fill: #fff;
  opacity: 0;
  transform-box: fill-box;
  transform-origin: center;
  animation: rise 4.2s ease-out infinite;
}

@keyframes unfurl {
  from { opacity: 0; translate: 0 -14px; }
}

@keyframes roll {
  from { rotate: -1deg; }
  to { rotate: 1.2deg; }
}

@keyframes rise {
  from { opacity: 0.6; scale: 0.6; }
  to { scale: 2.2; translate: 44px -64px; }
}
