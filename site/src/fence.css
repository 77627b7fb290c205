header {
  --cap: clamp(3.5rem, min(7.2vw, 12vh), 8rem);
  --sky: 2.6rem;
  display: flex;
  align-items: center;
  background:
    url(./art/boards.svg) 0 100% / 23rem calc(100% - var(--sky) + 0.9rem) repeat-x,
    url(./art/mesas.svg) 0 0 / auto calc(var(--sky) + 0.5rem) repeat-x,
    linear-gradient(#8d5a8c, #f08a5d calc(var(--sky) * 0.4), #ffd98a var(--sky), #2a1c16 0);
  box-shadow: inset 0 -14px 14px -8px #000a;
}

.sign {
  flex: none;
  margin: 1.4rem 0.5rem 0 1.25rem;
  padding: 0.6rem 1.2rem 0.7rem;
  rotate: -2.5deg;
  border-radius: 8px;
  outline: 2px solid var(--paper);
  outline-offset: -6px;
  background: linear-gradient(160deg, #bb3524, #8a1f15);
  box-shadow: 2px 4px 6px #0008;
  color: #fff4dc;
  text-align: center;
}

h1 { margin: 0; font: 700 1.7rem/1.1 var(--font-heading); text-transform: uppercase }
h1 span { display: block; font-size: 0.6em; font-style: italic; text-transform: none }
.sign p { margin: 0.3rem 0 0; font-size: 0.75rem }

.nails {
  display: flex;
  flex: 1;
  gap: 0.25rem;
  padding: var(--sky) 0.75rem 0.6rem;
  overflow-x: auto;
  scrollbar-width: thin;
}

button {
  display: grid;
  flex: 1 0 auto;
  justify-items: center;
  gap: 0.3rem;
  width: auto;
  padding: 0;
  background: none;
  cursor: pointer;
}

button > div { width: var(--cap); height: var(--cap); border-radius: 50%; transition: scale 150ms }
button:hover > div { scale: 1.05 }

small {
  padding: 0 0.4rem;
  border-radius: 2px;
  background: #21160fb0;
  color: var(--paper);
  font-size: 0.7rem;
  white-space: nowrap;
}

[aria-current="true"] small { background: var(--brass); color: var(--ink) }

/* A chalk circle, with its nail. */
.wanted {
  display: grid;
  place-items: center;
  border: 2px dashed #fff6e078;
  background: radial-gradient(circle at 50% 16%, #ddd 1.5px, #221 3.5px, #0000 4.5px), #0003;
  color: #fff6e0;
  font: italic calc(var(--cap) * 0.2) var(--font-heading);
}

[aria-current="true"] .wanted { border-color: #ffd470; color: #ffe3a0 }

.hung { box-shadow: 2px 5px 7px #000b; transform-origin: 50% 12% }
canvas { display: block; width: 100%; height: 100% }

.notice {
  display: flex;
  align-items: center;
  justify-content: center;
  padding-left: 0.75rem;
  background: var(--paper);
  color: var(--ink);
  font-size: 0.85rem;
}

.notice p { margin: 0 }
.notice button { flex: none; padding: 0.6rem 0.75rem }
.notice button:focus-visible { outline-color: var(--ink); outline-offset: -4px }

.flying { position: fixed; z-index: 5; transform-origin: 0 0; pointer-events: none }

@media (prefers-reduced-motion: no-preference) {
  .hung { animation: sway 1.4s ease-out }
  .flying { animation: fly 700ms ease-out }
}

@keyframes fly {
  from { translate: 0 0; scale: 1 }
}

@keyframes sway {
  15% { rotate: 11deg }
  40% { rotate: -7deg }
  70% { rotate: 3deg }
}

@media (width < 44rem), (height < 34rem) {
  header { --sky: 1.5rem }
  .sign { margin: 0.8rem 0 0 0.5rem; padding: 0.55rem 0.7rem }
  h1 { font-size: 1.1rem }
  .sign p { font-size: 0.65rem }
}

/* On a phone that's on its side, the fence gives up some height to the bench and its controls. */
@media (height < 34rem) and (width >= 48rem) {
  header { --cap: 2.5rem; --sky: 0.8rem }
  .nails { padding-bottom: 0.2rem }
  .nails button { gap: 0.15rem }
  .sign { margin-top: 0.2rem; padding: 0.45rem 0.7rem }
  .sign p { margin-top: 0.1rem }
}
