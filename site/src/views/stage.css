.stage { grid-area: 1 / 1; position: relative }
canvas { position: absolute; inset: 0; width: 100%; height: 100% }

@media (max-width: 56rem) {
  .stage { height: clamp(12rem, 100svh - 9rem, 105vw) }
}
