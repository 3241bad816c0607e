.stage {
  position: relative;
  min-width: 0;
  overflow: hidden;
  background: #08030e;
}

canvas {
  position: absolute;
  inset: 0;
  width: 100%;
  height: 100%;
}

#ring { cursor: grab; touch-action: pinch-zoom; }
#ring:active { cursor: grabbing; }
#ring.is-showing { cursor: auto; touch-action: auto; }
