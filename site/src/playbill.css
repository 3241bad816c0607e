.playbill { width: 44rem; max-width: calc(100vw - 1.5rem); }
header { display: flex; align-items: baseline; justify-content: space-between; }
nav { display: grid; grid-template-columns: repeat(auto-fill, minmax(8rem, 1fr)); gap: 0.5rem; }

.ticket {
  display: grid;
  align-content: space-between;
  justify-items: center;
  gap: 0.3rem;
  padding: 0.6rem 0.4rem;
  border: 1px solid var(--border);
  border-radius: 12px;
  background: var(--muted);
  color: inherit;
  text-align: center;
  text-decoration: none;
}

.ticket:hover { background: var(--accent); }
.ticket[aria-current] { border-color: var(--primary); }
