h3 { margin: 18px 0 6px; color: var(--leather); font: 700 1.15rem var(--font-heading); }

/* The list scrolls by itself, so that Close is never far away. */
.back-numbers {
  max-height: min(20rem, 60dvh);
  margin: 0;
  padding: 0;
  overflow-y: auto;
  border-top: 1px solid var(--rule);
  list-style: none;
}
li { margin: 0; border-bottom: 1px solid var(--rule); }

.back-number {
  display: flex;
  flex-wrap: wrap;
  align-items: center;
  justify-content: space-between;
  gap: 0 8px;
  width: 100%;
  min-height: 44px;
  padding: 4px 8px;
  border-radius: 0;
  outline-offset: -2px;
}
.back-number:hover { background: var(--old-paper); }
.back-number[aria-current] { box-shadow: inset 4px 0 var(--gilt); }

strong { font: 700 1rem var(--font-heading); }
small { color: var(--faded-ink); font-size: 0.8rem; }
