ul { margin: 0; }
.moves { padding: 0; list-style: none; }
.moves li { display: flex; flex-wrap: wrap; align-items: center; gap: 0.1rem 0.75rem; margin: 0; padding-block: 0.4rem; border-top: 1px solid var(--border); }
.moves span { flex: 1 1 12rem; }
.moves time { color: var(--muted-foreground); }

.becoming-untrue { padding: 0.6rem 0.8rem; border-radius: var(--radius); background: color-mix(in srgb, var(--alarm) 9%, transparent); }
.becoming-untrue strong { color: var(--alarm); }
