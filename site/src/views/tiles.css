.slot {
  --letter: calc(100cqw / var(--letters));
  position: relative;
  box-sizing: border-box;
  padding: 0 calc(var(--letter) * 0.17) 5px;
}

.tile {
  --edge: #bfae86;
  position: relative;
  display: grid;
  grid-template-rows: 20px 1fr 22px;
  place-items: center;
  height: 84px;
  border: 1px solid var(--edge);
  border-radius: 8px;
  background: linear-gradient(#fffef8, #f9f0d8);
  box-shadow: 0 4px 0 var(--edge);
  color: var(--ink);
  transition: translate 0.15s, rotate 0.15s, box-shadow 0.15s;
}
.precious { --edge: #c08f1c; --mark: #7a5200; background: linear-gradient(#fff6cf, #fbe39a); }
.unwanted { --edge: #8b8f94; --mark: #464b52; background: linear-gradient(#f1f1ef, #dcdcda); }
:global(.sortable-row):hover .tile { translate: 0 -2px; }
.held, :global(.sortable-row):hover .held {
  translate: 0 -8px;
  rotate: -2deg;
  box-shadow: 0 4px 0 var(--edge), 0 14px 16px rgb(60 40 10 / 0.3);
}

.mark {
  align-self: end;
  color: var(--mark);
  font-size: 11px;
  font-weight: 700;
  letter-spacing: 0.08em;
  line-height: 1.2;
  text-transform: uppercase;
  white-space: nowrap;
}
.precious .mark::before { content: "♥\FE0E\A0" / ""; }
.unwanted .mark::before { content: "× " / ""; }

.word { font: 700 min(var(--letter) * 1.45, 2.25rem) / 1 var(--font-heading); }

.jobs {
  display: flex;
  flex-wrap: wrap;
  justify-content: center;
  align-self: start;
  gap: 0 0.4em;
  padding-inline: 2px;
  font-size: clamp(10px, var(--letter) * 0.56, 12px);
  line-height: 1.15;
}
.jobs span { color: color-mix(in srgb, var(--job) 85%, black); }

/* A tile goes in three bites, each of which is a ring of tooth marks cut out by a mask. */
.eaten {
  --reach: 0px;
  --tooth: transparent calc(var(--reach) * 0.5), black calc(var(--reach) * 0.5 + 1px);
  mask-image:
    radial-gradient(circle at calc(50% - var(--reach) * 0.7) calc(100% - var(--reach) * 0.1), var(--tooth)),
    radial-gradient(circle at calc(50% - var(--reach) * 0.3) calc(100% - var(--reach) * 0.4), var(--tooth)),
    radial-gradient(circle at calc(50% + var(--reach) * 0.3) calc(100% - var(--reach) * 0.4), var(--tooth)),
    radial-gradient(circle at calc(50% + var(--reach) * 0.7) calc(100% - var(--reach) * 0.1), var(--tooth));
  mask-composite: intersect;
  opacity: 0;
  animation: eaten 1.05s step-end;
}
@keyframes eaten {
  0% { opacity: 1; }
  14% { --reach: 36px; rotate: 2deg; }
  43% { --reach: 60px; rotate: -2deg; }
  72% { --reach: 86px; rotate: 3deg; opacity: 1; }
}

.remains {
  position: absolute;
  inset: 0 calc(var(--letter) * 0.17) 2px;
  display: grid;
  place-items: center;
  border: 1.5px dashed;
  border-radius: 8px;
  color: var(--faded-ink);
  animation: appear 1.2s;
}
.missed { color: var(--red); }
.remains del { font: min(var(--letter) * 1.35, 1.8rem) / 1 var(--font-heading); }
.remains svg { position: absolute; bottom: 0; width: 100%; overflow: visible; }
.remains circle { fill: var(--bark); animation: crumble 0.4s calc(0.5s + var(--index) * 0.1s) ease-in backwards; }
@keyframes appear { 0%, 60% { color: transparent; } }
@keyframes crumble { from { translate: 0 -30px; opacity: 0; } }

@container row (width < 47rem) {
  .tile { grid-template-rows: 18px 1fr 46px; height: 92px; }
  .jobs { flex-direction: column; align-items: center; line-height: 1.08; }
  .mark { font-size: 9px; letter-spacing: 0; }
}
