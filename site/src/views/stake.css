.stake { margin: 10px 0 0; color: var(--faded-ink); font: 0.95rem / 1.3 var(--font-heading); text-align: center; }
strong { color: var(--ink); }
strong :global(svg) { margin-right: 0.35em; color: #a87a10; fill: var(--gilt); }
.gone strong :global(svg) { color: var(--faded-ink); fill: none; }

/* It always takes two lines here, so that the buttons don't jump when the star goes. */
@container row (width < 36rem) {
  .stake { margin-top: 6px; }
  span { display: block; }
}
