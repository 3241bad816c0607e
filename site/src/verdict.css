/* The stars cover the sways' places, so a double click on the last sway can't skip the show. */
.award { display: grid; grid-area: 1 / 1 / -1 / -1; place-items: center; font-size: 4rem; }
.corners.seat { grid-template-rows: auto; }
.seat > :is(a, button) { min-height: 2.6rem; }

@media (max-width: 52rem), (max-height: 36rem) {
  .award { font-size: 3.2rem; }
  .seat > :is(a, button) { min-height: 1.85rem; }
}

@media (prefers-reduced-motion: no-preference) {
  .award { animation: arrive 0.6s ease-out; }
}

@keyframes arrive {
  from { opacity: 0; scale: 0.4; }
}
