.stars, .stars span { display: inline-flex; gap: 0.12em; }
.stars { color: #6a4a82; }
.stars :global(svg) { width: 1em; height: 1em; stroke-width: 1.5; }
.earned { color: var(--primary); }
.earned :global(svg) { fill: currentColor; }
