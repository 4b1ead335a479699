.atlas { width: 50rem; }

ol, ul {
  display: grid;
  grid-template-columns: repeat(auto-fill, minmax(min(10rem, 45%), 1fr));
  gap: 0.6rem;
  margin: 0;
  padding: 0;
  list-style: none;
}

li { display: grid; margin: 0; }

.valley {
  display: grid;
  align-content: start;
  justify-items: center;
  gap: 0.3rem;
  height: auto;
  padding: 0.6rem 0.3rem 0.75rem;
  white-space: normal;

  &[aria-current="true"] { border-color: var(--gold); }
}

h3 { margin: 1.25rem 0 0.6rem; font: 400 1.35rem var(--font-heading); outline: none; }

.name { max-width: 100%; overflow-wrap: anywhere; }

.made {
  grid-template: 1fr auto auto / minmax(0, 1fr);

  & p { margin: 0; color: var(--gold); font-size: 0.85em; text-align: center; }
  & input { width: 100%; margin-top: 0.3rem; }
}

.tools {
  display: flex;
  flex-wrap: wrap;
  justify-content: center;

  & button { gap: 0.3rem; padding-inline: 0.35rem; font-size: 0.85rem; }
}

small, .total, .none-yet { color: var(--mist); }
.under-way { color: var(--gold); font-size: 0.85em; }

.map { width: 5.5rem; height: 5.5rem; }
.tile-bare { fill: none; }
.tile-snow { fill: #d9e2fa; }
.tile-water { fill: #2b7594; }
.tile-boulder { fill: #6d6885; }
.tile-spruce { fill: #2f8a62; }
.tile-crate { fill: #f0a030; }
.tile-hut { fill: #e23b38; }
.sled { fill: none; stroke: #ff6b62; stroke-width: 0.22; }

/* On a phone, the title has no room for this button. */
@media (max-width: 560px) {
  .dialog-title { flex-wrap: wrap; row-gap: 0.6rem; }
  .make { order: 1; width: 100%; }
}

/* In a very low window, this leaves room for a whole card. */
@media (max-height: 22em) {
  ol, ul { grid-template-columns: repeat(auto-fill, minmax(min(12.5rem, 100%), 1fr)); }
  .map { width: 3rem; height: 3rem; }
}
