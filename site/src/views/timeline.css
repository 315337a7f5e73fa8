.timeline { display: grid; gap: 4px; min-width: 0; }
.lane { display: grid; grid-template-columns: 14.5rem minmax(0, 1fr); align-items: center; gap: 0 0.75rem; }

.label { display: flex; align-items: center; justify-content: space-between; gap: 0.5rem; line-height: 1.15; overflow-wrap: anywhere; }
.label small { display: block; color: var(--faint); font-size: 0.75rem; }
.label .live { color: #6fe3a1; }
.label .held { color: var(--sun); }
.hold { flex: none; background: #ffffff1a; color: white; }
.hold:hover { background: #ffffff33; }
.shifts .label { color: var(--studio); font-size: 0.75rem; }

.track { position: relative; container-type: inline-size; border-radius: 8px; background: #ffffff0d; }
.ruler .track { height: 1.1rem; background: none; }
.shifts .track { height: 14px; background: none; }
.clip { position: absolute; inset: 0; overflow: hidden; border-radius: 8px; background: #1d2258; }
.shifts .clip { inset-block: 3px; background: #ffffff0d; }

.tick, .sky, .bar, .now-line, .pin { position: absolute; }
.tick { color: var(--faint); font-size: 0.75rem; white-space: nowrap; translate: -50%; }
.tick.midnight { color: white; font-weight: 700; }

/* One local day, from midnight to midnight. */
.sky {
  inset-block: 0;
  background: linear-gradient(
    90deg,
    #1d2258 17%, #5b3f86 24%, #d9797a 29%, #f6bd7c 34%, #7fb0dd 43%,
    #5c9bdb 55%, #6d98cf 68%, #c9787e 77%, #4f3a80 83%, #1d2258 89%
  );
}
.bar { inset-block: 0; border-radius: 4px; background: var(--studio); }
.now-line { inset-block: -2px; width: 2px; background: white; translate: -50%; }

/* Pins that are close go in rows. These widths, and the 26px that a pin has, are scale.stet's. */
.pins, .pin { --row: var(--narrow); }
@container (min-width: 440px) { .pins, .pin { --row: var(--medium); } }
@container (min-width: 660px) { .pins, .pin { --row: var(--wide); } }
.pins { height: calc(32px + var(--row) * 26px); }

.pin {
  --size: 15px;
  top: calc(16px + var(--row) * 26px);
  display: grid;
  place-content: center;
  /* On a track that's under 260px, a pin shrinks with its room. */
  width: min(var(--size), 100cqw * 24 / 260);
  min-width: 0;
  height: min(var(--size), 100cqw * 24 / 260);
  min-height: 0;
  padding: 0;
  border: 2px solid var(--night);
  border-radius: 50%;
  background: var(--studio);
  color: var(--night);
  translate: -50% -50%;
}
.pin:has(> :global(svg)) { --size: 24px; }
.pin :global(svg) { width: 14px; height: 14px; }
.pin:hover, .pin:focus-visible { z-index: 1; scale: 1.25; }
.pin.finished { background: #666c9e; color: white; }
.pin.unowned { border: 2px dashed var(--sun); background: var(--night); color: var(--sun); }
.pin.flagged { box-shadow: 0 0 0 2px #ff5c5c, 0 0 12px 2px #ff5c5c; }

/* A pin's tooltip lies over the pin below it, which the pointer has to be able to go on to. */
:global(html):has(.timeline:hover) :global(.tooltip) { pointer-events: none; }

.first-region { height: 5rem; border: 1px dashed var(--faint); background: none; color: var(--sun); }
.beyond { color: var(--faint); font-size: 0.75rem; text-align: end; }

@media (prefers-reduced-motion: no-preference) {
  .now-line, .pin { transition: left 0.5s ease, scale 0.15s; }
}

/* On a phone each label goes above its track, and there's room for only every other tick. */
@media (max-width: 48rem) {
  .lane { grid-template-columns: minmax(0, 1fr); }
  .region .label, .world .label { margin-block: 0.3rem; }
  .tick:nth-of-type(odd) { display: none; }
}
