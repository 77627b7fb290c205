.tag,
.certificate {
  position: absolute;
  background: var(--paper);
  box-shadow: 2px 4px 8px #0009;
  color: var(--ink);
}

h2 { margin: 0; color: inherit; font: 700 1rem var(--font-heading) }
p { margin: 0; font-size: 0.85rem; line-height: 1.35 }

/* The number shares the heading's line where there's room. */
hgroup { display: flex; flex-wrap: wrap; align-items: baseline; gap: 0 0.5rem }
.serial { color: inherit; font-family: var(--font-heading); white-space: nowrap }

.tag {
  top: 1.1rem;
  left: 1.5rem;
  max-width: 22%;
  padding: 0.55rem 0.9rem 0.55rem 2rem;
  rotate: -2deg;
  border-radius: 1.3rem 3px 3px 1.3rem;
  background: radial-gradient(circle at 1rem 50%, #2a1d13 4px, #b9915a 5px 7px, var(--paper) 8px);
}

.tag.tall { display: none }

.certificate {
  top: 50%;
  right: 2.5%;
  z-index: 1;
  display: grid;
  gap: 0.6rem;
  width: min(max(13.5rem, 20%), 97% - var(--cap-right));
  padding: 1.2rem min(1.2rem, 2vw);
  translate: 0 max(-50%, -7rem);  /* It never rises past the shortest bench, onto the fence. */
  outline: 3px double #a5803f;
  outline-offset: -8px;
  text-align: center;
  animation: appear 500ms;
}

.certificate hgroup { justify-content: center }
.certificate h2 { color: #9c2a1c; font-size: min(1.6rem, 3vw) }

.certificate .caveat { font-size: 0.75rem }

.certificate button {
  border: 1px solid #8a7350;
  background: none;
  color: inherit;
  font-size: 0.85rem;
  white-space: normal;
}

.certificate button:hover { background: #0001 }
.certificate button:focus-visible { outline-color: var(--ink) }
.certificate button.next { border-color: #9c2a1c; background: #9c2a1c; color: #fff4dc }

/* It may run 7rem past the bench, over the advice and the idle counts, but not over the tools. */
.certificate.below {
  inset: max(var(--cap-bottom) + 0.2rem, 100% - 9rem) 0.75rem auto;
  display: flex;
  flex-wrap: wrap;
  justify-content: center;
  gap: 0.3rem 0.5rem;
  width: auto;
  max-height: calc(100% - var(--cap-bottom) + 7rem);
  padding: 0.8rem 0.9rem 1rem;
  overflow-y: auto;
  translate: none;
}

.certificate.below h2 { font-size: 1.2rem }
.certificate.below > :is(hgroup, p) { width: 100% }
.certificate.below button { order: 1 }

/* A short bench has the spare shards nearer its ends, and no height to spare. */
@media (height < 34rem) and (width >= 48rem) {
  .tag { top: 0.6rem; left: 0.6rem; max-width: 20%; padding: 0.4rem 0.5rem 0.4rem 1.8rem }
  .tag h2 { font-size: 0.85rem }
  .tag p { font-size: 0.7rem }

  .certificate:not(.below) {
    gap: 0.25rem;
    width: min(17rem, 97% - var(--cap-right));
    padding: 0.8rem 0.9rem;
    translate: 0 -50%;
  }

  .certificate h2 { font-size: 1.1rem }
  .certificate p { font-size: 0.75rem }
  .certificate .caveat { font-size: 0.7rem }
}

@keyframes appear {
  from { opacity: 0 }
}
