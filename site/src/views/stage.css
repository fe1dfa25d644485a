.stage {
  grid-area: stage;
  position: relative;
  overflow: hidden;
  background: #04060d;
}

canvas {
  position: absolute;
  inset: 0;
  width: 100%;
  height: 100%;
}
