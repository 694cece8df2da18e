.orders { display: grid; gap: 12px; }
h2, p, hgroup { margin: 0; }
.heading { display: flex; gap: 8px; align-items: start; justify-content: space-between; }
h2 { font-size: 1.4rem; }
.segmented { display: flex; width: 100%; }
.segmented button { flex: 1; }
