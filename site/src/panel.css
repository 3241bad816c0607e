.remark {
  min-height: 6.2em;
  margin: 0;
  padding-left: 0.8rem;
  border-left: 3px solid var(--border);
  color: #e2d2e4;
  line-height: 1.5;
}

.remark.is-reply { border-color: var(--primary); color: var(--primary); }

.score {
  display: grid;
  grid-template-columns: repeat(3, 1fr);
  gap: 0;
  margin: 0;
  padding: 0.6rem 0;
  border-block: 1px solid var(--border);
  text-align: center;
}

dt { color: var(--muted-foreground); font-size: 0.8rem; }
dd { margin: 0; font: 700 1.6rem/1.2 var(--font-heading); }

footer { display: flex; flex-wrap: wrap; justify-content: center; gap: 0.4rem; }
footer > :is(a, button) { gap: 0.25rem; padding-inline: 0.5rem; }
footer > [aria-pressed="true"] { background: #ff9aa5; color: #1b0d26; }

/* On a phone, the score shares the title's row, and the sways come as near the stage as they can. */
@media (max-width: 52rem), (max-height: 36rem) {
  .panel { grid-template-columns: minmax(0, 1fr) auto; }
  .panel > :global(*) { grid-column: 1 / -1; }
  .panel > hgroup { grid-area: 1 / 1; }
  .panel > .score { grid-area: 1 / 2; gap: 0.2rem; padding: 0; border: 0; }
  .remark { min-height: 4.05em; font-size: 0.82rem; line-height: 1.35; }
  dt { font-size: 0.7rem; }
  dd { font-size: 1.15rem; }
}
