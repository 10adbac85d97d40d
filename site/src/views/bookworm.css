/* All of the worm stays in its lane. It rests far enough along to lie at full length, and it bunches
   up to reach a word near the start. Its head and the tip of its tail take 36px. */
.bookworm {
  --least: 36px;
  --head: clamp(var(--least), var(--x) * 1cqw, 100cqw - 30px);
  --stride: min(14px, (var(--head) - 36px) / var(--joints));
}
.resting { --least: calc(36px + var(--joints) * 14px); }
.crawler .segment { transform: translateX(calc(var(--index) * (14px - var(--stride)))); }
.crawler .shadow {
  cx: calc(-13px - var(--joints) * var(--stride) / 2);
  rx: calc(17px + var(--joints) * var(--stride) / 2);
}
.segment, .shadow { transition: 0.5s ease-in-out; transition-property: transform, cx, rx; }

.lane { position: relative; height: 82px; overflow-x: clip; pointer-events: none; }
.crawler { position: absolute; bottom: 0; z-index: 2; margin-left: -40px; }
.crawler, .tail { left: var(--head); transition: left 0.5s ease-in-out; }

.bubble {
  position: relative;
  display: grid;
  place-items: center;
  min-height: 3.6rem;
  margin-top: 8px;
  padding: 4px 16px;
  border: 1.5px solid var(--bark);
  border-radius: 16px;
  background: #fffdf5;
}
.tail {
  position: absolute;
  top: -8px;
  width: 13px;
  height: 13px;
  margin-left: -6px;
  border: solid var(--bark);
  border-width: 1.5px 0 0 1.5px;
  background: inherit;
  rotate: 45deg;
}
.speech { margin: 0; font: 1.1rem / 1.3 var(--font-heading); text-align: center; }

.worm { display: block; max-width: none; overflow: visible; }
.shadow { fill: rgb(90 60 20 / 0.14); }
.segment, .neck, .face { fill: #86bb4a; stroke: #3a6422; stroke-width: 1.5; }
.pale, .throat, .face { fill: #a9d468; }
.line { fill: none; stroke: #2e2418; stroke-width: 1.7; stroke-linecap: round; }
.lens { fill: white; stroke: #2e2418; stroke-width: 1.7; }
.bobble { fill: var(--red); }
.cheek { fill: #ef9577; opacity: 0.8; }
.mouth { fill: #6b2018; }
.eyes { fill: #2e2418; animation: blink 5s infinite; }
.eyes, .mouth { transform-box: fill-box; transform-origin: center; }

.segment { animation: ripple 2.6s calc(var(--index) * -0.3s) ease-in-out infinite; }
.crawling .segment, .pleased .segment { animation: hump 0.5s calc(var(--index) * -0.11s) ease-in-out infinite; }
.head, .neck { transition: translate 0.2s, rotate 0.2s; }
.doubtful .head { translate: 0 -4px; rotate: -12deg; }
.sorry .head { translate: 2px 8px; rotate: 10deg; }
.chewing .head { translate: 0 -38px; animation: lunge 0.3s ease-in-out infinite; }
.chewing .neck { translate: 3px -11px; }
.chewing .throat { translate: 4px -24px; }
.chewing .mouth { animation: chew 0.3s ease-in-out infinite; }

@keyframes ripple { 50% { translate: 0 -2.5px; } }
@keyframes hump { 50% { translate: 0 -8px; } }
@keyframes lunge { 50% { translate: 0 -47px; } }
@keyframes chew { 50% { scale: 1.1 0.2; } }
@keyframes blink { 0%, 94%, 100% { scale: 1 1; } 97% { scale: 1 0.1; } }

@container row (width < 40rem) {
  .bubble { min-height: 4.6rem; padding-inline: 8px; }
  .speech { font-size: 1rem; }
}
