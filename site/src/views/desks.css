.desks { display: grid; grid-template-columns: repeat(auto-fit, minmax(min(19rem, 100%), 1fr)); gap: 0.9rem; }
.desk { overflow: hidden; border: 1px solid var(--border); border-radius: 16px; outline: none; background: var(--surface); }

header {
  display: grid;
  grid-template-columns: minmax(0, 1fr) auto;
  align-items: baseline;
  gap: 0 0.75rem;
  padding: 0.6rem 1rem;
  background: linear-gradient(110deg, var(--studio), color-mix(in srgb, var(--studio) 55%, white));
  color: var(--night);
}
.away header { background: linear-gradient(110deg, var(--night), #2c2f66); color: #dfe1ff; }
.away h2 { color: var(--studio); }
h2 { font-size: 1.2rem; overflow-wrap: anywhere; }
.wall-clock { display: flex; align-items: center; justify-content: end; gap: 0.4rem; }
.wall-clock time { font-size: 1.4rem; font-weight: 700; line-height: 1.2; }
.shift, .date { font-size: 0.8rem; }

.lists { display: grid; grid-template-columns: minmax(0, 1fr); gap: 0.5rem; padding: 0.75rem; }
h3 { margin: 0.2rem 0.25rem 0; color: var(--muted-foreground); font-size: 0.7rem; letter-spacing: 0.08em; text-transform: uppercase; }
ul { display: grid; gap: 0.4rem; margin: 0; padding: 0; list-style: none; }
ul:empty { display: none; }
.quiet { margin-inline: 0.25rem; color: var(--muted-foreground); }
