.notes { display: grid; gap: 0.6rem; padding-top: 1rem }
.notes h2 { margin: 0 }
p { margin: 0; color: var(--soft) }
.lead { color: var(--cream) }
.hint { color: var(--gold) }

.picker { display: flex; justify-content: space-between; margin-bottom: 0.2rem }
.picker button { position: relative; width: 2.4rem; height: 2.4rem; min-height: 0; padding: 0 }

.picker .done::after {
  content: "★";
  position: absolute;
  inset: -0.5rem -0.3rem auto auto;
  color: var(--gold);
  font-size: 1.1rem;
  text-shadow: 0 0 3px var(--night);
}

.goals { display: grid; grid-template-columns: auto auto; gap: 0.15rem 0.4rem; font-size: 0.8rem }
.goals li { display: flex; align-items: center; gap: 0.3rem; color: var(--soft) }
.goals .met { color: #8fe896 }

.applause, .setback {
  display: flex;
  flex-wrap: wrap;
  align-items: center;
  gap: 0.4rem 1rem;
  padding: 0.6rem 0.7rem 0.6rem 1.3rem;
  border-radius: 1.8rem;
  background: var(--cream);
  box-shadow: 0 0.4rem 2rem #00000080;
  color: var(--ink);
}

.applause strong { font: italic clamp(1.4rem, 3.5vw, 2.6rem) var(--font-heading) }

@media (prefers-reduced-motion: no-preference) {
  .applause { animation: pop 0.6s cubic-bezier(0.3, 1.8, 0.5, 1) }
}

@keyframes pop {
  from { scale: 0.2; rotate: -12deg }
}

.naming { display: grid; grid-template-columns: minmax(0, 1fr) auto; gap: 0.5rem }

/* The stage shows the goals too, so on a phone they make way for the riddle and its buttons. */
@media (max-width: 56rem), (max-height: 32rem) {
  .notes { gap: 0.35rem; padding-top: 0.5rem }
  .lead { line-height: 1.35 }
  .goals { order: 1 }
}
