.clocks { display: grid; grid-template-columns: repeat(auto-fit, minmax(9rem, 1fr)); gap: 0.5rem; margin: 0; }
.clocks div { padding: 0.5rem 0.75rem; border-radius: var(--radius); background: color-mix(in srgb, var(--studio) 24%, transparent); }
dt { color: inherit; font-size: 0.8rem; font-weight: 400; }
dd { margin: 0; font-weight: 700; }
