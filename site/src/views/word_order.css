.word-order { display: grid; place-items: center; min-height: 48px; padding: 2px 8px 8px; }
small { color: var(--muted-foreground); text-align: center; }
.word { font-size: 0.85rem; font-weight: 700; letter-spacing: 0.04em; overflow-wrap: anywhere; }
.word-order :global(ul) { justify-content: center; gap: 4px; margin: 0; }
.word-order :global(li) { gap: 0; min-height: 36px; padding: 0 8px 0 0; }

@media (max-width: 639px) {
  .word { font-size: 0.75rem; letter-spacing: 0; }
}
