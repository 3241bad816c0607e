.verdict { display: grid; grid-template-columns: 1fr 1fr; gap: 0.5rem; }
.verdict > :global(:not(button)) { grid-column: 1 / -1; }

/* The stars cover all of the pad's place, so a double click on the last sway can't skip the show. */
.award { display: grid; place-items: center; height: 11.6rem; font-size: 4rem; }

@media (max-width: 52rem), (max-height: 36rem) {
  .award { width: 100%; height: 8.6rem; }
  .verdict { display: flex; flex-wrap: wrap; gap: 0.4rem; }
  .verdict > a.cue { min-height: 0; font-size: inherit; }
  .verdict :is(a, button) { flex: auto; padding-inline: 0.4rem; }
  button :global(svg) { display: none; }
}

@media (prefers-reduced-motion: no-preference) {
  .award { animation: arrive 0.6s ease-out; }
}

@keyframes arrive {
  from { opacity: 0; scale: 0.4; }
}
