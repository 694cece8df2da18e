.locker { display: grid; grid-template-columns: repeat(auto-fill, minmax(94px, 1fr)); gap: 7px 6px; }

.locker button {
  height: 40px;
  padding: 0;
  border: 1px solid #b98f55;
  background: light-dark(#f8e7c4, #43341f);
  box-shadow: 0 2px 0 #b98f55;
  color: light-dark(#3d2a14, #f8e7c4);
  font-weight: 700;
  font-size: 0.92rem;
  letter-spacing: 0.04em;
  text-transform: uppercase;
}

.locker button:hover { filter: brightness(1.04); }

.locker small { grid-column: 1 / -1; color: var(--muted-foreground); }

/* A mark takes up no room, so that its word keeps its shape. */
.locker mark {
  padding: 0;
  border-radius: 0;
  background: none;
  color: light-dark(#a3280f, #ffd873);
  text-decoration: underline 2px;
  text-underline-offset: 3px;
}

/* There's no room for this word, so picking it takes another off. */
.locker .crowded { border-style: dashed; background: none; box-shadow: none; font-weight: 500; }

.locker button[aria-pressed="true"] {
  border-color: var(--navy);
  background: var(--navy);
  box-shadow: none;
  color: #fffaf0;
  translate: 0 2px;
}

/* A contrast theme gives a mark the color that suits a yellow highlight, which this hasn't got. */
@media (forced-colors: active) {
  .locker mark { color: ButtonText; }
}
