canvas { cursor: default; }

/* With room to spare, the whole sky shows. Otherwise the squares stay large enough for a finger. */
.board {
  position: absolute;
  inset: 0;
  display: grid;
  grid-template-rows: repeat(9, 1fr);
  width: max(55cqmin, min(21rem, 90cqmin));
  height: max(55cqmin, min(21rem, 90cqmin));
  margin: auto;
  cursor: crosshair;
  touch-action: none;
  user-select: none;
  -webkit-tap-highlight-color: transparent;
}

[role="row"] { display: grid; grid-template-columns: repeat(9, 1fr); }

[role="gridcell"] {
  border-radius: 20%;

  &.bare { outline: 1px dashed #ffffff38; outline-offset: -3px; }
  &:focus-visible { outline: 3px solid var(--gold); outline-offset: -2px; box-shadow: 0 0 0 3px var(--night); }
}

@media (hover: hover) {
  [role="gridcell"]:hover { background: #ffffff38; }
}

/* In a very low window the picture may fill the screen, so a finger can scroll by its margins. */
@media (max-height: 22em) {
  canvas { touch-action: auto; }
}
