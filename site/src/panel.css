.briefing, .controls {
  display: grid;
  gap: 0.75rem;
}

.briefing { gap: 0.3rem; }

h2 {
  font: 400 1.85rem / 1.15 var(--font-heading);
  color: var(--snow);
  overflow-wrap: anywhere;
}

.note {
  color: var(--mist);
  line-height: 1.5;
}

.eyebrow, dt {
  font-size: 0.72rem;
  font-weight: 600;
  letter-spacing: 0.1em;
  text-transform: uppercase;
  color: var(--mist);
}

.figures {
  grid-area: 1 / 1;
  display: grid;
  grid-auto-flow: column;
  grid-auto-columns: 1fr;
  gap: 0;
  white-space: nowrap;

  & div { display: block; }
  & div:last-child { grid-column: span 2; }
  & dd { font: 400 1.85rem / 1.2 var(--font-heading); color: var(--snow); }
  & small { font: 0.85rem var(--font-sans); color: var(--mist); }
}

/* It has room for two lines, so that the buttons below it stay put. */
.report {
  grid-area: 2 / 1;
  display: flex;
  align-items: center;
  min-height: 3.5rem;
  padding: 0 0.9rem;
  border-radius: var(--radius);
  background: #ffffff10;
  line-height: 1.35;

  &.trouble { background: #f4805f2e; color: #ffd3c2; }
}

.actions {
  display: grid;
  grid-auto-flow: column;
  grid-auto-columns: 1fr;
  gap: 0.5rem;

  & button { min-height: 2.75rem; padding-inline: 0.4rem; }
}

.look-ahead {
  display: grid;
  grid-template-columns: 1.5fr repeat(7, 1fr);
  gap: 0.4rem 3px;
  margin-top: 0.4rem;

  & p { grid-column: 1 / -1; display: flex; justify-content: space-between; align-items: baseline; }
  & small { color: var(--mist); }
  & button { min-width: 0; padding: 0; border-radius: 6px; font-size: 0.85rem; }
  & button:enabled[aria-pressed="true"] { background: #c4dafc; color: var(--night); }
}

@media (max-width: 760px) and (orientation: portrait) {
  h2, .figures dd { font-size: 1.4rem; }
  .note { font-size: 0.88rem; line-height: 1.4; }
}

/* In a low window, the note makes room for the card at the hut. */
@media (max-height: 480px) and (orientation: landscape) {
  .note.spent { display: none; }
}
