.side-by-side { display: grid; grid-template-columns: repeat(auto-fit, minmax(9rem, 1fr)); gap: 1rem; }
.for-real { color: var(--caution); font-weight: 600; }
.remove { margin-inline-end: auto; color: var(--alarm); }
