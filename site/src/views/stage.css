.stage { grid-area: 1 / 1; position: relative }
canvas { position: absolute; inset: 0; width: 100%; height: 100%; touch-action: pan-y }
canvas.aiming { cursor: pointer }

.mute { position: absolute; inset: 0.5rem 0.5rem auto auto; width: 2.75rem; height: 2.75rem; padding: 0 }

.verdict { position: absolute; inset: 1rem 4rem auto auto; margin-inline-start: 1rem }
.offer { position: absolute; inset: 1rem auto auto 1rem; margin: 0; pointer-events: none }
.offer span { padding: 0.4rem 0.9rem; border-radius: 1rem; background: #262242e0 }

@media (max-width: 56rem) {
  .stage { height: clamp(12rem, 100svh - 18.5rem, 105vw) }
  .offer, .verdict { inset-block: auto 0.5rem }
  .verdict { inset-inline-end: 0.5rem; margin-inline-start: 0.5rem; font-size: 0.85rem }
}

@media (min-width: 34rem) and (max-height: 32rem), (34rem <= width <= 56rem) and (orientation: landscape) {
  .stage { grid-area: 1 / 1 / 3; height: auto }
}
