.poem { margin: 0; padding: 0; list-style: none; font-family: var(--font-heading); font-style: italic; }
li { display: flex; gap: 0.5em; margin: 0 0 0.35em; line-height: 1.3; }
del { color: var(--faded-ink); text-decoration: line-through wavy var(--green) 1px; }

.star { display: flex; flex: none; align-items: center; height: 1.3em; color: #b9a87f; }
.star :global(svg) { width: 0.9em; height: 0.9em; }
.earned { color: #a87a10; }
.earned :global(svg) { fill: var(--gilt); }
