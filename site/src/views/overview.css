.overview {
  --faint: #aeb3e0;
  display: grid;
  grid-template-columns: 16rem minmax(0, 1fr);
  align-items: center;
  gap: 0.5rem 1.5rem;
  padding: 0.9rem 1.25rem 0.7rem;
  border-radius: 16px;
  background: radial-gradient(circle at 9rem 40%, #282c72, var(--night) 22rem);
  color: white;
}
.overview > :global(svg) { grid-row: span 2; }

.legend { display: flex; flex-wrap: wrap; justify-content: end; gap: 0.2rem 1rem; color: var(--faint); font-size: 0.75rem; }
.legend span { display: flex; align-items: center; gap: 0.4em; }
.legend strong { margin-inline-end: auto; color: var(--sun); }
i { width: 11px; height: 11px; border-radius: 50%; }
.owned { background: conic-gradient(#ff9f7a 33%, #55d6c2 0 66%, #b9a2ff 0); }
.unowned { border: 2px dashed var(--sun); }
.finished { background: #666c9e; }

@media (max-width: 66rem) {
  .overview { grid-template-columns: minmax(0, 1fr); padding-inline: 0.9rem; }
}

/* On a phone, what's now and next comes before the big picture. */
@media (max-width: 48rem) {
  .overview { order: 1; }
}
