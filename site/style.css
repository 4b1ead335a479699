@import "stet/look";

@palette { color: #ffc46b; gray: cool }

.game {
  height: 100dvh;
}

.stage {
  position: relative;
  height: 100%;
}

canvas {
  position: absolute;
  width: 100%;
  height: 100%;
}
