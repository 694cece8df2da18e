@import "stet/look";

@palette { color: #22598c; gray: warm }

:root {
  --font-size: 15px;
  --font-heading: "Iowan Old Style", "Palatino Linotype", Palatino, Georgia, serif;
  --radius: 9px;
  --navy: light-dark(#1c3049, #3f6592);
}

html, body { background: light-dark(#f7f0e1, #100f0d); }

/* The page is no wider than lets the whole picture and its chart fit in the window's height. */
.page { max-width: clamp(1040px, 146vh + 110px, 1560px); margin: auto; padding: 14px 24px 24px; }

.page > header { display: flex; flex-wrap: wrap; gap: 4px 20px; align-items: center; margin-bottom: 14px; }
.page > header hgroup { margin-right: auto; }
h1, h2 { font-family: var(--font-heading); }
h1 { font-size: 1.75rem; }

.quayside {
  display: grid;
  grid-template-columns: minmax(0, 1fr) 350px;
  gap: 24px;
  align-items: start;
  margin: 0;
  padding: 0;
}

.picture {
  overflow: hidden;
  border-radius: 16px;
  background: var(--card);
  box-shadow: 0 1px 2px #0002, 0 10px 30px -12px #0005;
}

.controls { display: grid; gap: 16px; }

@media (max-width: 999px) {
  .page { max-width: 760px; padding: 10px 12px 24px; }
  .page > header { justify-content: space-between; column-gap: 8px; }
  .quayside { grid-template-columns: minmax(0, 1fr); gap: 14px; }

  /* The orders go above the picture, so that the locker is next to the rope. */
  .controls { display: contents; }
  .controls > .orders { order: -1; }
}

@media (max-width: 639px) {
  /* The harbor, the mate and the locker only just fit on a phone together. */
  .quayside > .locker { margin-top: -6px; }

  /* At the bottom of a phone, a toast would cover Copy results, which has the focus. */
  .toasts { --toasts-inset: 1rem 1rem auto auto; }
  :root:has(.toast) { scroll-padding-top: 6rem; }
}

/* Each loop is pinched with its own color of twine. A rope has room for ten loops. */
.twine-0 { --twine: #e0492f; }
.twine-1 { --twine: #1f86d6; }
.twine-2 { --twine: #e59a00; }
.twine-3 { --twine: #219a5b; }
.twine-4 { --twine: #9657d9; }
.twine-5 { --twine: #e2559c; }
.twine-6 { --twine: #0aa5ae; }
.twine-7 { --twine: #86a014; }
.twine-8 { --twine: #5b68ea; }
.twine-9 { --twine: #b0703c; }

@media (prefers-reduced-motion: reduce) {
  *, ::before, ::after { animation: none !important; transition: none !important; }
}

/* A contrast theme has its own color for what's disabled, which mustn't be faded as well. */
@media (forced-colors: active) {
  button:is(:disabled, [aria-disabled="true"]) { border-color: GrayText; color: GrayText; opacity: 1; }
}
