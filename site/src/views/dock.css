.dock {
  grid-area: 1 / 1;
  align-self: end;
  z-index: 1;
  display: flex;
  flex-wrap: wrap;
  justify-content: center;
  align-items: center;
  gap: 0.6rem;
  padding: 0 0.75rem 1.1rem;
  user-select: none;
  -webkit-user-select: none;
}

button { min-height: 2.75rem }

.tools { display: flex }
.tools button:first-child { border-radius: 2rem 0 0 2rem }
.tools button:last-child { border-radius: 0 2rem 2rem 0 }
.spare { opacity: 0.7; font-variant-numeric: tabular-nums }

.blow {
  min-height: 3.25rem;
  padding-inline: 1.5rem;
  border: 0;
  background: var(--gold);
  box-shadow: 0 4px 0 #a9761a;
  color: var(--ink);
  font-size: 1.1rem;
  font-weight: 700;
  translate: 0 -2px;
  touch-action: none;
}

.blow.held { background: #ffeb9e; box-shadow: 0 0 1.5rem #ffd84d70; translate: 0 2px }
.blow kbd { border: 0; background: #00000020; color: inherit }

@media (hover: none) {
  kbd { display: none }
}

/* In a small window the rock is too shallow for the buttons, so they go under the stage. */
@media (max-width: 62rem), (max-height: 32rem) {
  .dock { grid-area: 2 / 1; padding-block: 0.75rem; background: #0c0a11 }
}

/* On a phone they share one row, with each icon above its words. */
@media (max-width: 56rem), (max-height: 32rem) {
  .dock { flex-wrap: nowrap; gap: 0.35rem; padding: 0.4rem 0.5rem 0.5rem }
  .blow { flex: 1; max-width: 20rem; font-size: 0.9rem }
  .blow kbd { display: none }

  .dock button {
    flex-direction: column;
    gap: 0;
    min-height: 3rem;
    padding: 0 0.45rem;
    line-height: 1.2;
  }

  button:not(.blow) { min-width: 2.9rem; font-size: 0.75rem }
}

@media (min-width: 34rem) and (max-height: 32rem), (34rem <= width <= 56rem) and (orientation: landscape) {
  .dock { grid-area: 2 / 2 }
}
