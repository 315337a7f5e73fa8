.page { max-width: 88rem; margin-inline: auto; padding: 0.75rem clamp(0.75rem, 2vw, 1.5rem) 3rem; }

.masthead { display: flex; flex-wrap: wrap; align-items: center; gap: 0.5rem 2rem; margin-bottom: 0.75rem; }
.masthead hgroup { display: grid; gap: 0; }
.masthead p {
  display: flex;
  align-items: center;
  gap: 0.4em;
  color: var(--primary-text);
  font-size: 0.7rem;
  font-weight: 700;
  letter-spacing: 0.08em;
  text-transform: uppercase;
}
h1 { font-size: 1.4rem; overflow-wrap: anywhere; }
.tools { display: flex; align-items: center; gap: 0.25rem; margin-inline-start: auto; }

main, .screen { display: grid; grid-template-columns: minmax(0, 1fr); gap: 0.9rem; margin: 0; padding: 0; }

@media (max-width: 48rem) {
  .masthead { display: grid; grid-template-columns: minmax(0, 1fr) auto; gap: 0; }
  .masthead hgroup { display: contents; }
  .masthead p, .masthead :global([role="tablist"]) { grid-column: 1 / -1; }
  h1 { font-size: 1.15rem; }
  .tools { grid-area: 2 / 2; gap: 0; }
}
