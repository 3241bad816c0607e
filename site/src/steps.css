.steps {
  --disc: 1.75rem;
  display: flex;
  flex-wrap: wrap;
  justify-content: center;
  align-items: start;
  gap: 0.3rem 0;
  margin: 0;
  padding: 0;
  list-style: none;
}

.show { gap: 0.3rem; }
li { margin: 0; }

button {
  position: relative;
  display: grid;
  align-content: start;
  justify-items: center;
  gap: 0;
  height: calc(var(--disc) + 0.9rem);
  padding: 0 0.15rem;
  border-radius: 6px;
  touch-action: manipulation;
}

.start { padding-right: 0.35rem; color: var(--primary); font-size: 0.8rem; font-weight: 700; line-height: var(--disc); }

/* The marker stands between the last sway that's made and the first that's ahead. */
[aria-current]::after { content: ""; position: absolute; inset: 0 0 0 auto; border-left: 2px solid #fff; }

.made, .ahead, .vacant {
  display: grid;
  place-items: center;
  width: var(--disc);
  height: var(--disc);
  border-radius: 50%;
  line-height: 1;
}

.made, .ahead { font-size: 1.1rem; font-weight: 700; }
.made { background: var(--primary); color: #1b0d26; }
.ahead { border: 1px solid var(--primary); color: var(--primary); }
.vacant { margin-inline: 0.15rem; border: 1px dashed #6a4a82; color: #9a80ab; font-size: 0.75rem; }
.over-par { background: #a891b8; }
.performing { scale: 1.25; background: #fff; box-shadow: 0 0 1rem var(--primary); }

.tangles { display: flex; align-items: center; height: 0.9rem; font-size: 0.72rem; line-height: 1; }
.tangles :global(svg) { width: 0.75rem; height: 0.75rem; stroke-width: 3; }

.blocked, .blocked .ahead { border-color: currentColor; color: #ff9aa5; }
.dimmed { opacity: 0.4; cursor: default; }
.dimmed .ahead { border-color: currentColor; color: var(--muted-foreground); }

/* While the page waits for a sway to remove, any can be picked. Nothing here moves the row. */
.removing { border-radius: 8px; outline: 2px dashed #ff9aa5; outline-offset: 2px; background: #ff9aa51f; }
.removing .step { cursor: pointer; }
.removing .dimmed { opacity: 0.7; }
