.heading {
  display: flex;
  align-items: center;
  justify-content: space-between;
  gap: 0.5rem;
}

h1 { font: 400 1.85rem / 1.15 var(--font-heading); color: var(--snow); outline: none; }

/* The least height that gives squares of 24 pixels. */
.easel { container-type: size; min-height: 240px; }

/* In a low window the panel scrolls, and the verdict stays in view beside the picture. */
.standing {
  position: sticky;
  top: 0;
  z-index: 1;
  display: flex;
  gap: 0.5rem;
  margin-block: -0.3rem;
  padding-block: 0.3rem;
  background: var(--night);

  & button { height: auto; }
}

.verdict {
  flex: 1;
  display: flex;
  align-items: center;
  min-height: 2.9rem;
  padding: 0 0.8rem;
  border-radius: var(--radius);
  background: #ffffff10;
  color: var(--mist);
  line-height: 1.25;

  &.par { background: #ffc46b22; color: var(--gold); font: 400 1.5rem var(--font-heading); }
  &.trouble { background: #f4805f2e; color: #ffd3c2; }
}

.eyebrow {
  margin: 0 0 0.3rem;
  padding: 0;
  font-size: 0.72rem;
  font-weight: 600;
  letter-spacing: 0.1em;
  text-transform: uppercase;
  color: var(--mist);
}

fieldset { display: grid; gap: 4px; min-width: 0; margin: 0; padding: 0; border: 0; }

.brushes { grid-template-columns: repeat(4, 1fr); }
.suns { grid-template-columns: repeat(8, minmax(0, 1fr)); }

.starts {
  display: flex;
  gap: 4px;

  & button { flex: 1; padding-inline: 0.4rem; font-size: 0.85rem; }
}

/* Each choice is a radio button, which covers its label unseen. */
fieldset label {
  position: relative;
  display: grid;
  grid-template-columns: none;
  place-content: center;
  place-items: center;
  gap: 0.1rem;
  min-height: 2.25rem;
  margin: 0;
  border: 1px solid #ffffff26;
  border-radius: 8px;
  background: var(--dusk);
  font-size: 0.85rem;
  white-space: nowrap;

  & input { position: absolute; inset: 0; width: 100%; height: 100%; margin: 0; opacity: 0; cursor: pointer; }
  &:hover { background: #323b73; }
  &:has(:checked) { border-color: var(--gold); background: #ffc46b22; box-shadow: inset 0 0 0 1px var(--gold); }
  &:has(:focus-visible) { outline: 2px solid var(--snow); outline-offset: 1px; }
}

.brushes label { padding: 0.5rem 0.25rem; font-size: 0.76rem; }
.suns label:has(:checked) { background: var(--gold); color: var(--night); }

input, button { scroll-margin-top: 4rem; }

i { display: flex; font-size: 1.35rem; }
i :global(svg) { width: 1em; height: 1em; }
.sled { fill: none; stroke: currentColor; stroke-width: 2; stroke-linecap: round; stroke-linejoin: round; }
.mark-snow { color: var(--snow); }
.mark-bare { color: #8e9ab8; }
.mark-water { color: #62b8dc; }
.mark-boulder { color: #bdb2c4; }
.mark-crate { color: #f0a84a; }
.mark-spruce { color: #58bd8c; }
.mark-hut, .mark-sled { color: #ff6b62; }

form {
  display: grid;
  grid-template-columns: minmax(0, 1fr) auto;
  gap: 0.5rem;

  & input { width: 100%; background: #ffffff10; border-color: #ffffff40; }
  & input, & button { min-height: 2.75rem; }
}

/* A phone held upright fits Replace in the name's row, which keeps the form on the first screen. */
form:has(.replace) { grid-template-columns: minmax(0, 1fr) auto auto; }
form:has(.replace) button { width: 100%; padding-inline: 0.6rem; }

@media (max-width: 374px), (min-width: 761px), (orientation: landscape) {
  form:has(.replace) { grid-template-columns: 1fr 1fr; }
  form:has(.replace) input { grid-column: 1 / -1; }
}

.how { margin-top: auto; color: var(--mist); font-size: 0.88rem; }

@media (max-width: 760px) and (orientation: portrait), (max-height: 480px) {
  h1 { font-size: 1.4rem; }
  .brushes label { padding-block: 0.2rem; }
  i { font-size: 1.1rem; }
}

/* In a very low window, the verdict would cover some of the squares. */
@media (max-height: 22em) {
  .standing { position: static; }
}

/* A narrow panel has no room for "Bare ground" on one line. */
@media (width < 46.25em) {
  .brushes label { white-space: normal; text-align: center; }
}
