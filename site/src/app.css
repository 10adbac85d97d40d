.table { max-width: 78rem; margin: 0 auto; padding: 14px 24px 32px; background: none; color: var(--ink); }

header {
  display: flex;
  flex-wrap: wrap;
  align-items: center;
  justify-content: space-between;
  gap: 4px 16px;
  margin-bottom: 14px;
}
hgroup { display: flex; flex-flow: row wrap; align-items: baseline; gap: 0 18px; }
h1 { margin: 0; color: #f3d98b; font-size: 2rem; }
hgroup p { margin: 0; color: #c5d3c0; font: italic 1.05rem var(--font-heading); }

nav { display: flex; gap: 6px; }
nav button { border-color: rgb(243 217 139 / 0.4); background: none; box-shadow: none; color: #f3e6bd; }
nav button:hover { background: rgb(255 255 255 / 0.1); }

.book {
  position: relative;
  display: grid;
  grid-template-columns: 19rem minmax(0, 1fr);
  min-height: 42rem;
  padding: 9px 13px 13px;
  border-radius: 12px;
  background: var(--leather);
  box-shadow: inset 0 0 0 2px rgb(0 0 0 / 0.25), 0 18px 40px rgb(0 0 0 / 0.45);
}

/* The stacked shadows are the edges of the pages underneath. */
.left-leaf {
  padding: 28px 30px 24px 26px;
  border-radius: 5px 14px 10px 5px;
  background: linear-gradient(to left, rgb(90 60 20 / 0.28), transparent 26px) var(--old-paper);
  box-shadow: -2px 2px 0 var(--rule), -4px 4px 0 var(--old-paper), -5px 5px 0 var(--rule);
}
.right-leaf {
  padding: 22px 26px 22px 34px;
  border-radius: 14px 5px 5px 10px;
  background: linear-gradient(to right, rgb(90 60 20 / 0.22), transparent 30px) var(--paper);
  box-shadow: 2px 2px 0 var(--rule), 4px 4px 0 var(--paper), 5px 5px 0 var(--rule);
}

/* The leaves are blank while a private book is opened. That's usually too quick to need a word. */
.wait { position: absolute; inset: 17rem 1rem auto; max-width: none; margin: 0; color: var(--faded-ink); font: italic 1.2rem var(--font-heading); text-align: center; }
.opening .wait { animation: appear 0.3s 0.3s backwards; }
.opening :is(.left-leaf, .right-leaf) > :global(*) { visibility: hidden; }
@keyframes appear { from { opacity: 0; } }

@media (width < 62rem) {
  .table { padding: 4px 4px 16px; }
  header { margin: 0 8px 4px; }
  h1 { font-size: 1.35rem; }
  hgroup p { display: none; }
  nav span { position: absolute; clip-path: inset(50%); width: 1px; overflow: hidden; }
  .book { display: block; min-height: 0; padding: 4px; }
  .left-leaf { padding: 8px 12px; border-radius: 8px 8px 0 0; background: var(--old-paper); box-shadow: none; }
  .right-leaf { padding: 2px 6px 14px; border-radius: 0 0 8px 8px; background: var(--paper); box-shadow: none; }
}
