.call, .received { display: flex; align-items: center; gap: 0.75rem; padding: 0.6rem 0.75rem; border-radius: var(--radius); }
.call p, .received p { display: grid; flex: 1; overflow-wrap: anywhere; }

.call { background: #272b6b; color: white; }
.call small { color: #c9ccf2; }
.call button { background: var(--sun); color: var(--night); font-weight: 700; }

.received { background: color-mix(in srgb, var(--studio) 24%, var(--surface)); }
.received small { color: inherit; }
q { margin-top: 0.25rem; font-style: italic; white-space: pre-line; }

.reminder { background: var(--studio); color: var(--night); }
.handed { display: flex; align-items: center; gap: 0.4em; margin-inline: 0.25rem; font-weight: 600; }

/* These share a line with the heading that follows them. */
.early, .late { position: relative; top: 0.3rem; justify-self: end; height: 1.25rem; min-height: 0; margin-bottom: -1.75rem; font-size: 0.8rem; }
