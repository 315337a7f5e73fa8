.dial { width: 100%; max-width: 16rem; margin-inline: auto; }

text { fill: var(--faint); font-size: 11px; text-anchor: middle; dominant-baseline: central; }
.count { fill: white; font-size: 25px; font-weight: 700; }

.notch { stroke: #ffffff40; }
.groove, .arc { fill: none; stroke-width: 9; }
.groove { stroke: #ffffff0d; }
.arc { stroke: var(--studio); }
.hand { stroke: white; stroke-width: 2.5; stroke-linecap: round; }

.breakfast { fill: var(--night); stroke: var(--faint); stroke-width: 2; }
.breakfast.live { fill: #6fe3a1; stroke: #6fe3a1; }
.breakfast.held { stroke: var(--sun); }

@media (prefers-reduced-motion: no-preference) {
  .turning { transition: rotate 0.8s ease; }
}
