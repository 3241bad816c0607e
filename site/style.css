@import "stet/look";

@palette { color: #f3c565 }

/* The circus is always dark, so these colors are its own and leave the light palette alone. */
.circus.dark {
  --font-heading: "Rockwell", "Bookman Old Style", Georgia, "DejaVu Serif", serif;
  --radius: 12px;
  --background: #170b21;
  --foreground: #fff4de;
  --card: #261433;
  --popover: #21112d;
  --muted: #2d183c;
  --accent: #3a2150;
  --secondary: #2d183c;
  --muted-foreground: #c3aecb;
  --border: #432a54;
  --primary: #f3c565;
  --primary-text: #f3c565;
  --primary-foreground: #1b0d26;
}

.circus {
  display: grid;
  grid-template: auto minmax(0, 1fr) / minmax(0, 1fr);
  height: 100dvh;
  background: var(--background);
  color: var(--foreground);
}

.circus > header {
  display: flex;
  align-items: center;
  gap: 0.25rem;
  height: 3.5rem;
  padding: 0 1.25rem;
  border-bottom: 2px solid #b98a45;
}

h1 {
  margin: 0 auto 0 0;
  color: var(--primary);
  font-size: clamp(0.95rem, 4.2vw, 1.4rem);
  white-space: nowrap;
}

main {
  display: grid;
  grid-template: minmax(0, 1fr) / minmax(0, 1fr) 22.5rem;
}

.panel {
  display: grid;
  grid-template-columns: minmax(0, 1fr);
  align-content: start;
  gap: 1.1rem;
  padding: max(1.25rem, 50dvh - 21rem) 1.25rem 1.25rem;
  overflow-y: auto;
  border-left: 1px solid var(--border);
}

.panel h2 { margin: 0; font: 700 1.6rem/1.2 var(--font-heading); }

/* At the bottom of a phone, a toast would cover the plan. */
.toasts { --toasts-inset: 3.75rem 1rem auto auto; }

dialog h2 { font: 700 1.4rem var(--font-heading); }

.cue { min-height: 3rem; font-size: 1.05rem; font-weight: 700; }

/* The four sways make a cross, and there's a button in each of its corners. The verdict has the same
   shape, so the row of sways stays where it is when a show begins or ends. */
.corners {
  display: grid;
  grid-template: repeat(4, 2.6rem) / repeat(3, minmax(0, 1fr));
  gap: 0.4rem;
}

.corners > :is(a, button) {
  z-index: 1;
  height: auto;
  min-height: 0;
  padding: 0 0.25rem;
  font-size: 0.875rem;
  line-height: 1;
  white-space: normal;
  text-align: center;
  touch-action: manipulation;
}

.corners > .top { grid-row: 1; }
.corners > .bottom { grid-row: 4; }
.corners > .left { grid-column: 1; }
.corners > .right { grid-column: 3; }

.eyebrow {
  margin: 0;
  color: var(--primary);
  font-size: 0.75rem;
  font-weight: 700;
  letter-spacing: 0.14em;
}

@media (max-width: 52rem), (max-height: 36rem) {
  .circus > header { height: 2.75rem; padding: 0 0.25rem 0 0.75rem; gap: 0; }
  .panel { gap: 0.4rem; padding: 0.4rem 0.75rem; }
  .corners { grid-template-rows: repeat(4, 1.85rem); }
  .panel h2 { font-size: 1.05rem; }
}

/* The controls go under the stage wherever they'd leave it too little room beside them. */
@media (max-width: 52rem) and (orientation: portrait), (max-width: 35rem) {
  .circus { height: auto; min-height: 100dvh; }
  main { grid-template: max(min(20rem, 80dvh), 100dvh - 24.5rem) 1fr / minmax(0, 1fr); }
  .panel { border-left: 0; }
}

/* The stage grows with the window, so the controls grow to match it. */
@media (min-width: 100rem) and (min-height: 56rem) {
  :root { font-size: 125%; }
}
