header { display: flex; align-items: center; justify-content: space-between; gap: 8px; margin: 18px 0 6px; }
h3 { margin: 0; color: var(--leather); font: 700 1.15rem var(--font-heading); }
