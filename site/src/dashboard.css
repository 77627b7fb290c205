.dashboard {
  display: flex;
  flex-wrap: wrap;
  align-items: end;
  justify-content: center;
  gap: 0.6rem 1.75rem;
  padding: 0.6rem 1rem 0.9rem;
}

/* This keeps one height, or the bench would change size in the middle of a drag. */
.advice {
  width: 100%;
  height: 1lh;
  margin: 0;
  color: var(--paper);
  text-align: center;
}

.tools, .fitting { display: flex; gap: 0.25rem }

.lever {
  flex: none;
  width: 1.6rem;
  height: 0.9rem;
  border-radius: 1rem;
  background: radial-gradient(circle, var(--paper) 0.3rem, #0000 0.35rem) 0 0 / 0.9rem no-repeat #6b5d50;
  transition: background-position 120ms;
}

[aria-pressed="true"] .lever { background-color: #2f9e73; background-position: 100% 0 }

/* Solder lights up as a shard catches on a fit. */
.solder:enabled { background: var(--brass); color: var(--ink) }

.caption {
  color: #c4b49a;
  font-size: 0.7rem;
  font-weight: 600;
  letter-spacing: 0.1em;
  text-transform: uppercase;
}

/* The counts are the push buttons of a car radio. */
.counts {
  display: grid;
  flex: 1 1 19rem;
  max-width: 26rem;
  grid-template-columns: repeat(8, 1fr);
  gap: 0.2rem;
}

.counts .caption { grid-column: 1 / -1 }

.counts button {
  min-width: 0;
  height: 2.6rem;
  padding: 0;
  border: 0;
  border-radius: 4px;
  background: linear-gradient(#fbf3de, #d6c6a2);
  box-shadow: 0 4px #7d6e52;
  color: var(--ink);
  font: 700 1.15rem var(--font-heading);
  transition: translate 80ms, box-shadow 80ms;
}

.counts button:enabled:hover { filter: brightness(1.06) }

.counts button[aria-pressed="true"] {
  translate: 0 3px;
  opacity: 1;
  background: linear-gradient(#d99a28, #ffd470);
  box-shadow: 0 1px #7d6e52, 0 0 16px #e9b85080;
}

.gauges {
  display: flex;
  flex: 1 1 16rem;
  max-width: 22rem;
  gap: 1.25rem;
}

.gauge {
  --level: var(--brass);
  display: grid;
  flex: 1;
  grid-template-columns: 1fr auto;
  align-items: baseline;
  gap: 0.2rem;
}

.gauge.full { --level: #6fdcb0 }
.gauge b { color: var(--level); font: 700 1.15rem/1.15 var(--font-heading); text-align: end }

/* Every figure takes the room of the widest, or the controls could wrap in the middle of a drag. */
.gauge b::after { content: "100%"; display: block; height: 0; visibility: hidden }

.track {
  grid-column: 1 / -1;
  height: 0.6rem;
  overflow: hidden;
  border-radius: 1rem;
  background: #3a2f27;
}

.track div { height: 100%; background: var(--level); transition: width 120ms }

@media (width < 78rem) {
  .dashboard { gap: 0.7rem 0.8rem; padding: 0.4rem 0.75rem 0.7rem }
  .advice { align-content: center; height: 2lh; font-size: 0.8rem; line-height: 1.3 }
  .fitting button, .hint { font-size: 0.85rem }
  .counts { flex-basis: 17rem }
  .gauges { flex: 1 1 8rem; gap: 0.7rem }
  .gauge { grid-template-columns: 1fr; gap: 0.1rem }
  .gauge b { font-size: 0.9rem; text-align: start }
  .caption { font-size: 0.62rem }
  .track { height: 0.35rem }
}

/* On a phone, each of the two rows of buttons has the whole width. */
@media (width < 34rem) {
  .dashboard { row-gap: 0.45rem; padding-block: 0.25rem 0.6rem }
  .fitting, .counts { flex-basis: 100%; max-width: none }
  .fitting button { flex: 1 }
  .counts button { height: 2.4rem }
  .gauges { flex-basis: 7.5rem; gap: 0.5rem }
  .hint { padding-inline: 0.6rem }
  .hint :global(svg) { display: none }
}

/* On a phone that's on its side, the controls share one row. */
@media (height < 34rem) and (width >= 48rem) {
  .dashboard { gap: 0.1rem 0.5rem; padding: 0.2rem 0.6rem 0.5rem }
  .advice { height: 1lh; font-size: 0.8rem; line-height: 1.3 }
  .fitting button, .hint { padding-inline: 0.45rem; font-size: 0.8rem }
  :is(.fitting, .hint) :global(svg) { display: none }
  .counts { flex-basis: 13rem; row-gap: 0 }
  .counts button { height: 2rem }
  .gauges { flex-basis: 7.5rem; gap: 0.5rem }
  .gauge { grid-template-columns: 1fr; gap: 0 }
  .gauge b { text-align: start }
}
