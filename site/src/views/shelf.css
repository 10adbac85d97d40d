.shelf { width: min(56rem, 100% - 16px); max-width: none; background: var(--paper); }
header { display: flex; align-items: center; justify-content: space-between; }
h2 { margin: 0; color: var(--leather); font: 700 1.6rem var(--font-heading); }

.covers { display: grid; grid-template-columns: repeat(auto-fit, minmax(8.5rem, 1fr)); gap: 16px; margin-top: 16px; }
.cover {
  display: grid;
  grid-template-rows: 1fr auto 2.6em;
  place-items: center;
  gap: 6px;
  height: 13rem;
  padding: 20px 14px 14px 22px;
  border-radius: 3px 9px 9px 3px;
  background: linear-gradient(to right, rgb(0 0 0 / 0.35), rgb(255 255 255 / 0.14) 8px, transparent 13px) var(--binding);
  box-shadow: 3px 3px 0 var(--rule), 4px 8px 12px rgb(60 40 10 / 0.35);
  color: #f8e7b0;
  text-align: center;
  white-space: normal;
  transition: translate 0.15s;
}
.cover:hover { translate: 0 -4px; }
.cover[aria-current] { position: relative; }
.cover[aria-current]::after {
  content: "";
  position: absolute;
  top: 0;
  right: 14px;
  width: 14px;
  height: 28px;
  background: var(--gilt);
  clip-path: polygon(0 0, 100% 0, 100% 100%, 50% 75%, 0 100%);
}
.binding-0 { --binding: var(--leather); }
.binding-1 { --binding: #23456b; }
.binding-2 { --binding: #2f5530; }
.binding-3 { --binding: #5d2f5b; }
.binding-4 { --binding: #3a352f; }

strong { font: 700 1.25rem / 1.15 var(--font-heading); }
.ornament { font-size: 1.5rem; }
small { color: inherit; font-size: 0.8rem; line-height: 1.25; }
p { margin: 18px 0 0; color: var(--faded-ink); font: italic 1rem var(--font-heading); }
