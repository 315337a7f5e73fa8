.warnings { display: grid; gap: 0.4rem; margin: 0; padding: 0; outline: none; list-style: none; }
.warnings:empty { display: none; }

li {
  --tone: var(--caution);
  display: flex;
  flex-wrap: wrap;
  align-items: center;
  gap: 0.3rem 0.6rem;
  padding: 0.4rem 0.75rem;
  border: 1px solid color-mix(in srgb, var(--tone) 35%, var(--surface));
  border-radius: var(--radius);
  background: color-mix(in srgb, var(--tone) 7%, var(--surface));
}
.untrue { --tone: var(--alarm); }
.launched { --tone: light-dark(#17703f, #6fe3a1); padding-block: 0.9rem; font-size: 1.1rem; }
.postponed { --tone: var(--primary-text); }

li :global(button) { border: 1px solid var(--border); background: var(--surface); }
.kind { display: flex; align-items: center; gap: 0.4em; min-width: 6.5rem; color: var(--tone); font-size: 0.8rem; font-weight: 700; }
p { display: flex; flex: 1 1 18rem; flex-wrap: wrap; gap: 0 0.6rem; overflow-wrap: anywhere; }
.why { color: var(--muted-foreground); }
