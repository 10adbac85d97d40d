h3 { margin: 0 0 4px 4px; font: 700 1.05rem var(--font-heading); }
h3 small { margin-left: 0.4em; color: var(--faded-ink); font-size: 0.95rem; font-style: italic; font-weight: 400; }

.readings :global([role="tablist"]) { display: flex; flex-direction: column; gap: 4px; margin: 0; padding: 0; border: 0; box-shadow: none; overflow: visible; }
.readings :global([role="tab"]) {
  display: flex;
  gap: 0;
  height: auto;
  min-height: 0;
  margin: 0;
  padding: 3px 0;
  border: 0;
  border-radius: 8px;
  background: none;
  box-shadow: inset 0 0 0 1px var(--rule);
}
.readings :global([role="tab"]:hover) { background: var(--old-paper); }
.readings :global([role="tab"][aria-selected="true"]) { background: #fffdf5; box-shadow: inset 0 0 0 2px var(--bark); }

.cell {
  box-sizing: border-box;
  padding: 4px 0;
  border-inline: 3px solid transparent;
  border-radius: 14px 4px;
  color: var(--job);
  font-size: 12px;
  line-height: 1.25;
  text-align: center;
  white-space: normal;
}
.cell b { font: 700 14px var(--font-heading); }
.job-adjective { background: var(--job) padding-box; color: white; }

@container row (width < 40rem) {
  .cell { border-inline-width: 2px; font-size: 11px; }
  .cell b { display: block; font-size: min(11px, 100cqw / var(--letters) * 1.35); }
}
