.job {
  display: flex;
  align-items: center;
  gap: 0.75rem;
  padding: 0.5rem 0.75rem;
  border: 1px solid var(--border);
  border-radius: var(--radius);
}
.job.waiting {
  border-color: color-mix(in srgb, var(--studio) 55%, var(--surface));
  background: color-mix(in srgb, var(--studio) 11%, var(--surface));
}
.job > button { flex: none; }

.about { flex: 1; min-width: 0; overflow-wrap: anywhere; }
.when { display: flex; flex-wrap: wrap; gap: 0 0.5rem; font-size: 0.8rem; }
.when time { font-weight: 700; }
.countdown { color: var(--muted-foreground); }
.countdown.late { color: var(--caution); }
.title { font-weight: 600; }

.where { display: flex; gap: 0.35em; color: var(--muted-foreground); font-size: 0.8rem; }
.where :global(svg) { flex: none; width: 1em; height: 1lh; }
.where .alarm { color: var(--alarm); font-weight: 600; }

.standing { display: inline-block; min-width: 5rem; text-align: center; padding: 0.1rem 0.55rem; border-radius: 1rem; background: var(--studio); color: var(--night); font-size: 0.78rem; font-weight: 600; white-space: nowrap; }
.standing.nobody { border: 1px dashed; background: none; color: var(--caution); }
.standing.finished { background: none; color: light-dark(#17703f, #6fe3a1); }

.trail { margin-top: 0.3rem; font-size: 0.8rem; }
.trail q { font-style: italic; }
.dropped { margin-top: 0.3rem; color: var(--alarm); font-size: 0.8rem; }
