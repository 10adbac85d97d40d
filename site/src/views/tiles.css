.slot {
  --letter: calc(100cqw / var(--letters));
  position: relative;
  box-sizing: border-box;
  padding: 0 calc(var(--letter) * 0.17) 5px;
}

.tile {
  --edge: #bfae86;
  display: grid;
  grid-template-rows: 20px 1fr 22px;
  place-items: center;
  height: 84px;
  border: 1px solid var(--edge);
  border-radius: 8px;
  background: linear-gradient(#fffef8, #f9f0d8);
  box-shadow: 0 4px 0 var(--edge);
  color: var(--ink);
  transition: translate 0.15s, rotate 0.15s, box-shadow 0.15s;
}
.precious { --edge: #c08f1c; --mark: #7a5200; background: linear-gradient(#fff6cf, #fbe39a); }
.unwanted { --edge: #8b8f94; --mark: #464b52; background: linear-gradient(#f1f1ef, #dcdcda); }
:global(.sortable-row):hover .tile { translate: 0 -2px; }
.held, :global(.sortable-row):hover .held {
  translate: 0 -8px;
  rotate: -2deg;
  box-shadow: 0 4px 0 var(--edge), 0 14px 16px rgb(60 40 10 / 0.3);
}

.mark {
  align-self: end;
  color: var(--mark);
  font-size: 11px;
  font-weight: 700;
  letter-spacing: 0.08em;
  line-height: 1.2;
  text-transform: uppercase;
  white-space: nowrap;
}
.precious .mark::before { content: "♥\FE0E\A0" / ""; }
.unwanted .mark::before { content: "× " / ""; }

.word { font: 700 calc(var(--letter) * 1.42) / 1 var(--font-heading); }

.jobs {
  display: flex;
  flex-wrap: wrap;
  justify-content: center;
  align-self: start;
  gap: 0 0.45em;
  font-size: clamp(10px, var(--letter) * 0.6, 12px);
  line-height: 1.15;
}
.jobs span { color: color-mix(in srgb, var(--job) 85%, black); }

@container row (width < 40rem) {
  .tile { grid-template-rows: 18px 1fr 36px; }
  .mark { font-size: 9px; letter-spacing: 0; }
}
