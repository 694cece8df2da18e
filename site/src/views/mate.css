/* This keeps its height while it's empty, so that the locker doesn't jump as words are picked. */
.mate {
  position: relative;
  display: flex;
  gap: 8px;
  align-items: center;
  justify-content: space-between;
  min-height: 44px;
  margin-top: -10px;
  padding: 0 18px 6px;
  background: var(--deep);
  color: #fff;
}

p { margin: 0; line-height: 1.25; }
.count { color: #ffd873; }

button, button:hover { flex: none; border: 1px solid #ffffffa0; background: #ffffff1f; color: #fff; }
button:focus-visible { outline-color: #ffd873; }

/* There's room for three lines, which is the count and the longest nudge. */
@media (max-width: 639px) {
  .mate { min-height: 57px; margin-top: -8px; padding: 3px 12px 6px; }
  p { font-size: 0.85rem; line-height: 1rem; }
}
