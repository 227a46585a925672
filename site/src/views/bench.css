.bench { display: grid; gap: 0.5rem }
.crafts, .choices, .springs, .sizes { display: flex; gap: 0.25rem }
button { flex: 1; min-width: 0; min-height: 2.5rem; padding: 0; gap: 0.25rem }

/* Five share one row, so each icon goes above its word. */
.crafts button { flex-direction: column; gap: 0; min-height: 2.75rem; font-size: 0.85rem; line-height: 1.2 }

.choices { gap: 0.5rem }
.springs { flex: 5; align-items: center }
.sizes { flex: 3; gap: 0 }

.springs button {
  max-width: 2.5rem;
  min-height: 0;
  height: auto;
  aspect-ratio: 1;
  border: 3px solid var(--night);
  background: repeating-linear-gradient(115deg, transparent 0 8px, #ffffff80 8px 11px) currentcolor;
}

.springs button[aria-pressed="true"] { box-shadow: 0 0 0 2px var(--cream) }

.sizes button { border-radius: 0 }
.sizes button:first-child { border-radius: 2rem 0 0 2rem }
.sizes button:last-child { border-radius: 0 2rem 2rem 0 }
.size-small :global(svg) { scale: 0.75 }
.size-medium :global(svg) { scale: 1.1 }
.size-large :global(svg) { scale: 1.5 }
