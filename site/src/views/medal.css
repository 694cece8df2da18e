.medal { display: inline-flex; color: var(--primary-text); }
.perfect { color: light-dark(#b97c00, #ffd873); }
.perfect :global(svg) { fill: #ffd873; }
