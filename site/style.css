@import "stet/look";

@palette { color: #ffc46b; gray: cool }

:root {
  --font-heading: "Iowan Old Style", "Palatino Linotype", Palatino, Charter, serif;
  --font-size: 0.95rem;
  --radius: 10px;
  --night: #151a3a;
  --dusk: #222954;
  --mist: #b3bce0;
  --snow: #fff8ec;
  --gold: #ffc46b;
  --panel-width: clamp(19rem, 44vw, 23rem);
}

html, body { background: var(--night); }

h1, h2, p, dl { margin: 0; }

button:where(:not(.primary, .ghost, .danger)) {
  background: var(--dusk);
  border-color: #ffffff26;

  &:enabled:hover { background: #323b73; }
}

button { touch-action: manipulation; }

.game {
  display: flex;
  flex-direction: column;
  gap: 1.25rem;
  width: var(--panel-width);
  min-height: 100dvh;
  padding: 1.25rem 1.5rem;
  background: var(--night);
  outline: none;
}

.masthead {
  display: flex;
  align-items: center;
  gap: 0.2rem;

  & h1 {
    max-width: 8.5rem;
    margin-inline-end: auto;
    font: italic 400 1.15rem / 1.1 var(--font-heading);
    color: var(--gold);
  }
}

.stage {
  position: fixed;
  inset: 0 0 0 var(--panel-width);
}

canvas {
  position: absolute;
  width: 100%;
  height: 100%;
  cursor: pointer;
  touch-action: none;
  user-select: none;
  -webkit-tap-highlight-color: transparent;
}

/* It holds back at first, since most valleys open at once. */
.opening {
  position: fixed;
  inset: 0;
  display: grid;
  place-items: center;
  font: italic 1.4rem var(--font-heading);
  color: var(--gold);
  animation: hold-back 0.6s;
}

@keyframes hold-back {
  0%, 50% { opacity: 0; }
}

dialog { background: var(--night); }
dialog.confirm { overflow-wrap: anywhere; }

.dialog-title {
  display: flex;
  align-items: center;
  gap: 1rem;

  & h2 { margin-inline-end: auto; font: 400 1.7rem var(--font-heading); }
}

@media (max-height: 720px) {
  .game { gap: 0.7rem; padding-block: 0.7rem; }
}

/* Below 740 pixels, the panel needs its margins for its controls. */
@media (width < 46.25em) {
  .game { padding-inline: 0.75rem; }
}

/* On a phone, or where the panel would leave it no room, the picture sits between the briefing and
   the controls. */
@media (max-width: 760px) and (orientation: portrait), (width < 560px), (width < 30em) {
  .game {
    gap: 0.7rem;
    width: auto;
    padding: 0.6rem 1rem 1.5rem;
  }

  .stage {
    position: relative;
    inset: auto;
    height: min(100vw, 62dvh);
    min-height: 200px;
    margin-inline: -1rem;
  }
}
