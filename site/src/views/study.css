.study { width: min(60rem, 100% - 16px); max-width: none; background: var(--paper); color: var(--ink); }
header { display: flex; align-items: center; justify-content: space-between; }
h2 { margin: 0; color: var(--leather); font: 700 1.6rem var(--font-heading); }
h3 { margin: 0; outline: none; color: var(--leather); font: 700 1.15rem var(--font-heading); }
p { margin: 0; color: var(--faded-ink); font: italic 1rem / 1.3 var(--font-heading); }
.advice { margin: 6px 0 12px; }

.title { max-width: 28rem; }
input, textarea { background: #fffdf5; font-family: var(--font-heading); }
textarea { min-height: 2.6rem; }
small.danger { color: var(--red); font-weight: 700; }

.plan, footer { margin-top: 16px; padding-top: 10px; border-top: 3px double var(--rule); }
.plan { display: grid; grid-template-columns: repeat(2, minmax(0, 1fr)); align-items: start; gap: 8px 28px; }
.plan header { grid-column: 1 / -1; }
.plan .stack { --gap: 10px; min-width: 0; }
footer { display: flex; flex-wrap: wrap; align-items: center; justify-content: space-between; gap: 8px 16px; }
footer button { min-height: 44px; }
footer .primary { min-width: 8rem; }
.readiness { margin-left: auto; }

/* A disabled button would hide the rest of a double click from the dialog. */
button:disabled { pointer-events: none; }

@media (width < 46rem) {
  .study { padding-inline: 12px; }
  .plan { grid-template-columns: minmax(0, 1fr); }
  .readiness { order: 1; width: 100%; text-align: right; }
}
