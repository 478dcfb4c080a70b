.stage {
  position: relative;
  overflow: hidden;
  background: #2b1712;
}

canvas {
  position: absolute;
  width: 100%;
  height: 100%;
}
