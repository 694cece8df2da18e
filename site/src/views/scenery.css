.sky-top { stop-color: var(--sky-top); }
.sky-middle { stop-color: var(--sky-middle); }
.sky-low { stop-color: var(--sky-low); }

.sun { fill: #fff4cf; opacity: calc(var(--sunshine, 1) - var(--darkness)); translate: 0 var(--sun-drop); }
.moon, .stars { fill: #f4f1de; opacity: var(--darkness); }
.glow { opacity: 0.2; }
.cloud { fill: var(--cloud); animation: wander 26s ease-in-out infinite alternate; }

.storm .cloud { fill: var(--storm-cloud); animation-duration: 7s; }
.lightning { fill: #fff1b0; opacity: 0.85; }
.rain { stroke: #dfe9f566; stroke-width: 1.5; stroke-dasharray: 18 42; animation: fall 0.3s linear infinite; }

.far-hills { fill: color-mix(in srgb, var(--sea) 42%, var(--sky-low)); }
.near-hills { fill: color-mix(in srgb, var(--deep) 62%, var(--sky-low)); }
.tower { fill: color-mix(in srgb, #fff 72%, var(--sky-middle)); }
.stripes { fill: #c4543f; }
.lamp { fill: #ffe08a; }
.beam { fill: #ffe08a55; opacity: var(--darkness); }

.sea { fill: color-mix(in srgb, var(--sea) 72%, var(--sky-low)); }
.waves { animation: flow calc(var(--slowness) * var(--wave-time, 1s)) linear infinite; }
.far { --slowness: 15; fill: color-mix(in srgb, var(--sea) 88%, var(--sky-low)); }
.middle { --slowness: 10; fill: var(--sea); }
.near { --slowness: 7; fill: color-mix(in srgb, var(--sea) 55%, var(--deep)); }
.nearest { --slowness: 4.5; fill: var(--deep); }

.piles { fill: none; stroke: #43301f; stroke-width: 10; }
.planks { fill: #80603f; stroke: #43301f; stroke-width: 2; }
.bollard { fill: #2a323d; stroke: #8895a5; stroke-width: 1.5; }

/* This distance is `wave_length` in scenery.stet. */
@keyframes flow {
  to { translate: 80px 0; }
}

/* This distance is one dash of rain and the gap after it. */
@keyframes fall {
  to { stroke-dashoffset: -60; }
}

@keyframes wander {
  to { translate: 60px 0; }
}
