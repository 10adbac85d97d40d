.ending { display: grid; align-content: center; justify-items: center; gap: 22px; height: 100%; padding: 16px 8px; }
h2 { margin: 0; color: var(--leather); font: italic 700 2.6rem var(--font-heading); }
.verses { font-size: clamp(1.1rem, 2.4vw, 1.7rem); }
.portrait { margin: 20px 0 8px 150px; scale: 1.3; }
@media (width < 30rem) {
  .portrait { scale: 1; }
}
.tally { margin: 0; font: 1.1rem var(--font-heading); text-align: center; }
.row { justify-content: center; }
