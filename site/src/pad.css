.pad {
  display: grid;
  grid-area: 1 / 1 / -1 / -1;
  grid-template: repeat(4, minmax(0, 1fr)) / repeat(3, minmax(0, 1fr));
  gap: inherit;
}

.toward-back { grid-area: 1 / 2 / span 2; }
.toward-front { grid-area: 3 / 2 / span 2; }
.toward-left { grid-area: 2 / 1 / span 2; }
.toward-right { grid-area: 2 / 3 / span 2; }

.sway {
  display: grid;
  grid-template: auto 1fr / minmax(0, 1fr);
  gap: 0;
  height: auto;
  padding: 0.5rem 0.25rem 0.3rem;
  border: 1px solid #7a5694;
  border-radius: 14px;
  background: #38204c;
  box-shadow: 0 3px 0 #0a0410;
  touch-action: manipulation;
  user-select: none;
}

.sway:active { translate: 0 2px; box-shadow: none; }
.sway.hinted { border-color: var(--primary); box-shadow: 0 0 0 2px var(--primary), 0 0 1.2rem #f3c56580; }
.sway.refused { border: 1px dashed #7d4055; background: #21101f; }
.refused .heading { opacity: 0.6; }
.refused .forecast { color: #ff9aa5; }

.heading, .movers { display: flex; align-items: center; justify-content: center; }
.heading { gap: 0.35rem; font-weight: 700; }

.arrow {
  display: grid;
  place-items: center;
  width: 1.5rem;
  height: 1.5rem;
  border-radius: 50%;
  background: #1b0d26;
}

.forecast { display: grid; grid-template-columns: minmax(0, 1fr); gap: 2px; color: var(--muted-foreground); font-size: 0.78rem; }
.movers { gap: 1px; font-size: 0.62rem; line-height: 1rem; }

.dot {
  flex: 0 1 1rem;
  border-radius: 0.5rem;
  color: #1b0d26;
  font-weight: 700;
  letter-spacing: -0.06em;
}

/* Eight dots are too many for one line, so the climbers and sinkers then run on over both lines. */
.forecast:has(:nth-child(8 of .dot)) { grid-template-columns: repeat(7, 1fr); align-content: center; gap: 2px 1px; }
.forecast:has(:nth-child(8 of .dot)) .movers { display: contents; }

@media (hover: hover) {
  .sway:hover { border-color: var(--primary); }
}

@media (max-width: 52rem), (max-height: 36rem) {
  .sway { padding: 0.15rem 0.25rem; }
  .arrow { width: 1.3rem; height: 1.3rem; }
}
