.medal { display: inline-flex; color: var(--primary-text); }
.perfect { color: light-dark(#b97c00, #ffd873); }
.perfect :global(svg) { fill: #ffd873; }

/* A contrast theme only vouches for the color of the text around a medal. */
@media (forced-colors: active) {
  .medal { color: inherit; }
  .perfect :global(svg) { fill: currentColor; }
}
