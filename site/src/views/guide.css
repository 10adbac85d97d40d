.guide { width: min(58rem, 100% - 16px); max-width: none; background: var(--paper); color: var(--ink); }
header { display: flex; align-items: center; justify-content: space-between; }
h2 { margin: 0; color: var(--leather); font: 700 1.6rem var(--font-heading); }
h3 { margin: 14px 0 6px; font: 700 1.15rem var(--font-heading); }
.columns { --column-width: 18rem; --gap: 0 2.5rem; }
p, ul { margin: 0 0 8px; font: 1.05rem / 1.35 var(--font-heading); }
ul { padding-left: 1.1em; }
li { margin: 0 0 4px; }

.glossary { display: block; margin: 0; }
.glossary div { display: grid; grid-template-columns: 6rem 1fr; gap: 0; padding: 5px 0; border-top: 1px solid var(--rule); }
dt { color: var(--ink); font: 700 1rem var(--font-heading); }
dd { grid-column: 2; margin: 0; color: var(--job); font-size: 0.85rem; line-height: 1.35; }
