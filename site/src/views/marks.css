.marks { margin: 0; padding: 0; outline: none; list-style: none; }
li { display: flex; align-items: center; gap: 6px; margin: 0; padding: 3px 0; border-bottom: 1px solid var(--rule); }

.word { display: flex; flex: 1; flex-wrap: wrap; align-items: baseline; gap: 0 0.4em; font-size: 0.8rem; }
strong { min-width: 4.6rem; font: 700 1rem var(--font-heading); }
.word span { color: var(--job); }
em { color: var(--faded-ink); }

/* A mark that's on looks like its tile. */
button { width: 4.2rem; padding-inline: 0; border: 1px dashed var(--rule); background: none; box-shadow: none; color: var(--faded-ink); }
button[aria-pressed="true"] { border-style: solid; color: var(--ink); font-weight: 700; }
.to-save[aria-pressed="true"] { border-color: #c08f1c; background: #fdebb0; }
.to-lose[aria-pressed="true"] { border-color: #8b8f94; background: #e4e4e2; }
.to-save[aria-pressed="true"]::before { content: "♥\FE0E" / ""; }
.to-lose[aria-pressed="true"]::before { content: "×" / ""; }

@media (width < 46rem) {
  .word { gap: 0 0.3em; font-size: 0.75rem; }
  strong { min-width: 4.2rem; font-size: 0.95rem; }
  button { width: 3.6rem; min-height: 36px; gap: 3px; }
}
