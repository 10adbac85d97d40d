h4 { margin: 0 0 4px; font: inherit; }
strong, span { display: block; }
strong { font: 700 0.95rem / 1.3 var(--font-heading); }
span, p { margin: 0; color: var(--faded-ink); font-size: 0.85rem; line-height: 1.35; }
em, .route { color: var(--ink); font: italic 0.9rem / 1.35 var(--font-heading); }
.reason { color: var(--red); font-weight: 700; }

.hands { max-height: min(22rem, 50dvh); margin: 0; padding: 0; overflow-y: auto; border-top: 1px solid var(--rule); list-style: none; }
.hands li { margin: 0; padding: 6px 2px; border-bottom: 1px solid var(--rule); }

.fault { margin-bottom: 8px; padding: 8px 10px; border-left: 4px solid var(--red); border-radius: 4px; background: #f8e3d3; }
.fault p { margin-top: 6px; }
.route { margin: 0; padding-left: 1.3em; }
.route li { margin: 0; }
