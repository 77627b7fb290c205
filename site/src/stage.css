canvas {
  position: absolute;
  inset: 0;
  width: 100%;
  height: 100%;
  touch-action: none;
  user-select: none;
}

.can-grab { cursor: grab }
.holding { cursor: grabbing }
