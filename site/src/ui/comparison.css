/* Two words of ten letters and their points fit across the smallest phone. */
.comparison { min-width: 0; overflow: hidden; border-radius: var(--radius); font-size: min(0.9rem, 3.4vw) }
.comparison > :global(div) { margin-inline: 0; padding-inline: 0 }
.comparison :global(table) { font-size: inherit }

.comparison :global(:is(th, td)) {
  height: auto;
  padding: 6px min(12px, 1.2vw);
  background: var(--silt);
  font-size: inherit;
}

.comparison :global(td:nth-child(even)) { color: #f5d283 }
