ul { margin: 0; }
.passes { padding: 0; outline: none; list-style: none; }
.passes li {
  display: grid;
  grid-template-columns: 10rem minmax(0, 1fr);
  align-items: center;
  gap: 0.4rem 0.5rem;
  margin: 0;
  padding-block: 0.6rem;
  border-top: 1px solid var(--border);
}
.heading { display: flex; grid-column: 1 / -1; align-items: center; justify-content: space-between; gap: 0.5rem; }
.nobody { display: flex; align-items: center; gap: 0.4em; color: var(--caution); font-weight: 600; }

.briefing { display: grid; gap: 0.4rem; padding: 0.8rem 1rem; border-radius: var(--radius); background: var(--muted); }
h3 { margin: 0; font-size: 0.85rem; }

@media (max-width: 30rem) {
  .passes li { grid-template-columns: minmax(0, 1fr); }
}
