/* Its label takes two lines, so that the controls keep their rows. */
.opener {
  width: 4.5em;
  padding: 0;
  font-size: 0.72rem;
  line-height: 1.1;
  white-space: normal;
}

.box { width: min(24rem, 100vw - 2rem) }
h2 span { color: var(--brass); white-space: nowrap }
form { gap: 0.6rem }
p { margin: 0; font-size: 0.85rem; line-height: 1.35 }
