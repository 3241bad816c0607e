.verdict { display: grid; grid-template-columns: 1fr 1fr; gap: 0.5rem; }
.verdict > :global(:not(button)) { grid-column: 1 / -1; }
