header { display: flex; align-items: center; justify-content: space-between; gap: 8px; margin: 18px 0 6px; }
h3 { margin: 0; color: var(--leather); font: 700 1.15rem var(--font-heading); }
p { margin: 0; color: var(--faded-ink); font: italic 1rem var(--font-heading); }

.private-books { margin: 0; padding: 0; border-top: 1px solid var(--rule); list-style: none; }
li { display: flex; flex-wrap: wrap; align-items: center; gap: 0 8px; margin: 0; border-bottom: 1px solid var(--rule); }

.private-book {
  display: flex;
  flex: 1 1 18rem;
  flex-wrap: wrap;
  align-items: center;
  justify-content: space-between;
  gap: 0 8px;
  min-width: 0;
  min-height: 44px;
  padding: 4px 8px;
  border-radius: 0;
  outline-offset: -2px;
  white-space: normal;
}
.private-book:hover { background: var(--old-paper); }
.private-book[aria-current] { box-shadow: inset 4px 0 var(--gilt); }

strong { font: 700 1rem var(--font-heading); overflow-wrap: anywhere; }
small { color: var(--faded-ink); font-size: 0.8rem; }
[role="group"] { display: flex; flex-wrap: wrap; margin-left: auto; }
[role="group"] button { min-height: 40px; color: var(--green); }
label { width: 100%; padding: 0 8px 8px; }
