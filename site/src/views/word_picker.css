.picker { display: grid; gap: 4px; }
.picker :global(.multi-select) { background: #fffdf5; }
.picker :global(.chip), strong { font: 700 0.95rem var(--font-heading); }
.picker :global(.chip) { background: var(--old-paper); }

.entry { display: grid; grid-template-columns: 5.8rem minmax(0, 1fr); padding-block: 4px; white-space: normal; }
.entry span { grid-column: 2; color: var(--job); font-size: 0.8rem; line-height: 1.3; }
