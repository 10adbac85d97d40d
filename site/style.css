@import "stet/look";

@palette { color: #356b24; gray: warm }

:root {
  --font-size: 16px;
  --font-heading: "Iowan Old Style", "Palatino Linotype", Palatino, Georgia, "Liberation Serif", serif;
  --cloth: #1c302b;
  --leather: #6b2a22;
  --paper: #fbf4e2;
  --old-paper: #f2e7cb;
  --rule: #d9c9a3;
  --ink: #2e2418;
  --faded-ink: #6a5a42;
  --bark: #8a6b45;
  --gilt: #d9a62e;
  --green: #356b24;
  --red: #a3341f;
}

/* The book lies on a dark table, whether the device is light or dark. */
body {
  min-height: 100dvh;
  background: radial-gradient(ellipse at 50% 30%, #2d4a41, var(--cloth) 75%) var(--cloth);
}

.job-determiner { --job: #6a5a42; }
.job-adjective { --job: #3c7a26; }
.job-noun { --job: #27568f; }
.job-verb { --job: #a3341f; }
.job-adverb { --job: #7a3f93; }
.job-preposition { --job: #8a5600; }

button.paper { border: 1px solid var(--rule); background: #fffdf5; }
button.paper:enabled:hover { background: var(--old-paper); }

/* A question or a notice may quote a title that has no spaces. */
dialog.confirm, .toast { overflow-wrap: anywhere; }

/* In their usual corner, notices would cover the manuscript's Bind. Here they also miss its Close. */
.toasts.over-manuscript { --toasts-inset: 4.5rem auto auto 1rem; }

/* These restyle extra/sortable. A tile draws itself, and its handle covers the whole of it. */
.sortable.tiles { flex-wrap: nowrap; gap: 0; margin: 0; padding: 0; }
.sortable.tiles .sortable-row {
  position: relative;
  flex: none;
  padding: 0;
  border: 0;
  background: none;
  box-shadow: none;
}
.sortable.tiles .sortable-handle {
  position: absolute;
  inset: 0;
  z-index: 1;
  width: 100%;
  min-width: 0;
  height: 100%;
  margin: 0;
  background: none;
  color: transparent;
}
.sortable.tiles .sortable-handle :is(svg, span), .sortable.tiles .sortable-handle::before { visibility: hidden; }

@media (prefers-reduced-motion: reduce) {
  *, ::before, ::after { animation: none !important; transition: none !important; }
}
