@import "stet/look";

@palette { color: #a07cf5 }

:root {
  --gold: #ffd84d;
  --cream: #fff3df;
  --soft: #bdb5d6;
  --ink: #241604;
  --night: #14122b;
  --font-size: 15px;
  --font-heading: Georgia, "Liberation Serif", serif;
}

body { background: var(--night) }

/* Dialogs, toasts and keycaps take their colors from these. */
main.dark {
  --popover: #201c40;
  --muted: #2d2853;
  --secondary: #2d2853;
  --warning-soft: #3a2458;
  --border: #ffffff28;
  --muted-foreground: var(--soft);
  --ring: var(--gold);
}

dialog::backdrop { background: #0d0b22b0 }

main {
  display: grid;
  grid-template: minmax(0, 1fr) / minmax(0, 1fr) 22rem;
  height: 100dvh;
  background: var(--night);
  color: var(--cream);
}

aside {
  grid-area: 1 / 2 / 3;
  display: flex;
  flex-direction: column;
  gap: 1.25rem;
  padding: 1.4rem 1.5rem;
  overflow-y: auto;
  border-inline-start: 1px solid #ffffff18;
}

aside > * { flex-shrink: 0 }
aside footer { margin-top: auto }
aside ul { margin: 0; padding: 0; list-style: none }
h1 { font-size: 1.6rem; font-weight: 400; line-height: 1.15 }
h1 em { color: var(--gold) }
h2 { margin-bottom: 0.35rem; font: 1.25rem var(--font-heading) }
h2 small { margin-inline-start: 0.6rem; color: var(--soft); font: 0.8rem var(--font-sans); letter-spacing: 0 }

button:where(:not([role="tab"])) {
  border: 1px solid #ffffff30;
  border-radius: 2rem;
  background: #262242;
  color: var(--cream);
}

button:where(:not([role="tab"]):enabled):hover { border-color: #ffffff80 }
button.danger { border-color: transparent; background: #d92638; color: white }
button[aria-pressed="true"] { background: var(--cream); color: var(--ink) }

[role="tab"] { flex: 1; justify-content: center; font-size: 1.05rem }
[role="tab"][aria-selected="true"] { border-color: var(--gold); color: var(--gold) }

/* On a phone, the top of the panel has to show along with the fern, so the title goes last. */
@media (max-width: 56rem), (max-height: 32rem) {
  aside { padding: 0 0.75rem 1rem }
  h1 { order: 1 }
}

@media (max-width: 56rem) {
  main { display: block; height: auto }
  aside { border: 0 }
}

/* A phone on its side, or a small wide window, gives the fern its whole height, with the buttons under the panel. */
@media (min-width: 34rem) and (max-height: 32rem), (34rem <= width <= 56rem) and (orientation: landscape) {
  main { display: grid; grid-template: minmax(0, 1fr) auto / minmax(0, 1fr) 20rem; height: 100dvh }
  aside { grid-area: 1 / 2 }
  .toasts { --toasts-inset: auto auto 0.5rem 0.5rem }
}
