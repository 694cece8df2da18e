form { display: grid; gap: 14px; }

.entry { display: grid; grid-template-columns: minmax(0, 1fr) auto; gap: 4px; align-items: center; }
.entry input, .entry small { grid-column: 1 / -1; }
.entry button { grid-area: 1 / 2; }
.entry label { font-weight: 600; }
.entry small:not(.danger) { color: var(--muted-foreground); }
.entry small { overflow-wrap: anywhere; }

input { height: 46px; font-size: 1.1rem; font-weight: 700; letter-spacing: 0.05em; text-transform: uppercase; }
input::placeholder { font-weight: 400; letter-spacing: 0; text-transform: none; }

.primary { width: 100%; height: 46px; font-size: 1.05rem; font-weight: 600; }
