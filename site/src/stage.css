.stage {
  position: absolute;
  top: 50%;
  left: 50%;
  width: min(100vw, 137.5dvh);
  aspect-ratio: 11 / 8;
  translate: -50% -50%;
}

canvas {
  display: block;
  width: 100%;
  height: 100%;
}
