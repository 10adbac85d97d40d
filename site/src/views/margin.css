.margin { display: flex; flex-direction: column; gap: 14px; height: 100%; font-family: var(--font-heading); }
h2, p, dl, dd { margin: 0; overflow-wrap: anywhere; }
.note:empty { display: none; }
h2 { font-size: 1.7rem; line-height: 1.1; color: var(--leather); }

.folio {
  margin-top: -8px;
  padding-bottom: 12px;
  outline: none;
  border-bottom: 3px double var(--rule);
  color: var(--faded-ink);
  font-style: italic;
}

.note { font-size: 1.1rem; line-height: 1.45; white-space: pre-wrap; }

.goal { display: flex; flex-direction: column; gap: 8px; }
.goal div { display: flex; flex-wrap: wrap; align-items: center; gap: 5px; }
dt { width: 2.3rem; color: var(--faded-ink); font-size: 1rem; font-style: italic; }
dd { padding: 2px 7px; border: 1px solid; border-radius: 5px; font-size: 0.85rem; font-weight: 700; }
.to-save dd { border-color: #c08f1c; background: #fdebb0; }
.to-lose dd { border-color: #8b8f94; background: #e4e4e2; }

.so-far { padding-top: 14px; border-top: 1px solid var(--rule); }
.small-print { margin-top: auto; color: var(--faded-ink); font-size: 0.9rem; font-style: italic; line-height: 1.3; }

@media (width < 62rem) {
  /* The title and the folio share a line, which leaves room on a phone for the buttons. */
  .margin { display: grid; grid-template-columns: minmax(0, 1fr) auto; align-content: start; gap: 6px 0; }
  .so-far, .small-print { display: none; }
  h2, .folio { padding-bottom: 4px; border-bottom: 3px double var(--rule); line-height: 1.4rem; }
  h2 { font-size: 1.2rem; }
  .folio { margin: 0; padding-left: 8px; }
  .note, .goal { grid-column: 1 / -1; }
  .note { font-size: 0.95rem; line-height: 1.3; }
  .goal { flex-flow: row wrap; gap: 6px 16px; }
}
