.help { width: 44rem; max-width: calc(100vw - 1.5rem); --column-width: 15rem; }
h2 { outline: 0; }
ul { display: grid; align-content: start; gap: 0.9rem; margin: 0.4rem 0; padding: 0; }
li { display: grid; grid-template-columns: auto 1fr; gap: 0.8rem; margin: 0; }
li :global(svg) { width: 1.5rem; height: 1.5rem; margin-top: 0.3rem; color: var(--primary); }
li p { margin: 0; color: var(--muted-foreground); }
b { color: var(--foreground); }
