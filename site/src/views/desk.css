.desk {
  container: row / inline-size;
  max-width: max(var(--letters) * 22px, 47.5rem);
  margin-inline: auto;
  animation: arrive 0.45s ease-out;
}
@keyframes arrive { from { opacity: 0; translate: 24px 0; } }

.actions { display: flex; flex-wrap: wrap; justify-content: center; gap: 8px; margin: 12px 0 10px; }
.actions button { min-height: 44px; }
.actions .primary { min-width: 11.5rem; font-size: 1.05rem; }

.hint { margin: 0 0 8px; color: var(--faded-ink); font: italic 1.05rem / 1.3 var(--font-heading); text-align: center; }
.hint:empty { margin: 0; }

@container row (width < 27rem) {
  .actions { margin-top: 8px; }
  .actions span { position: absolute; width: 1px; overflow: hidden; clip-path: inset(50%); }
}
