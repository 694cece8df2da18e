.tries { display: flex; flex-direction: column; gap: 10px; margin-top: -4px; }
.actions { display: flex; flex-wrap: wrap; gap: 8px; }
.actions button { flex: 1; }
.actions:empty, .hint:empty { margin-top: -10px; }
.onward { border-color: #c9971f; background: #ffd873; color: #3d2a14; font-weight: 600; }
.hint { margin: 0; }

ol { max-height: 10.5em; margin: 0; padding: 0 2px; overflow-y: auto; list-style: none; }
li { display: flex; gap: 8px; align-items: center; margin: 0; padding: 5px 0; border-top: 1px solid var(--border); }
li button { margin-right: auto; font-weight: 600; letter-spacing: 0.04em; text-decoration: none; }
.grip { color: var(--muted-foreground); font-variant-numeric: tabular-nums; white-space: nowrap; }
