form { display: grid; gap: 14px; }

.entry { display: grid; grid-template-columns: minmax(0, 1fr) auto; gap: 4px; align-items: center; }
.entry input, .entry small { grid-column: 1 / -1; }
.entry button { grid-area: 1 / 2; }
.entry label { font-weight: 600; }
.entry small:not(.danger) { color: var(--muted-foreground); }
.entry small { overflow-wrap: anywhere; }

input { height: 46px; font-size: 1.1rem; font-weight: 700; letter-spacing: 0.05em; text-transform: uppercase; }
input::placeholder { font-weight: 400; letter-spacing: 0; text-transform: none; }

.primary { width: 100%; height: 46px; font-size: 1.05rem; font-weight: 600; }

.locker { display: grid; grid-template-columns: repeat(auto-fill, minmax(94px, 1fr)); gap: 7px 6px; }

.locker button {
  height: 40px;
  padding: 0;
  border: 1px solid #b98f55;
  background: light-dark(#f8e7c4, #43341f);
  box-shadow: 0 2px 0 #b98f55;
  color: light-dark(#3d2a14, #f8e7c4);
  font-weight: 700;
  font-size: 0.92rem;
  letter-spacing: 0.04em;
  text-transform: uppercase;
}

.locker button:hover { filter: brightness(1.04); }

/* There's no room for this word, so picking it takes another off. */
.locker .crowded { border-style: dashed; background: none; box-shadow: none; font-weight: 500; }

.locker button[aria-pressed="true"] {
  border-color: var(--navy);
  background: var(--navy);
  box-shadow: none;
  color: #fffaf0;
  translate: 0 2px;
}
