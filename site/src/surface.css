.surface {
  touch-action: none;
}

.drawing {
  cursor: crosshair;
}

.field {
  fill: none;
  stroke: rgb(90 60 30 / 0.35);
  stroke-width: 2;
  stroke-dasharray: 8 8;
}

.draft {
  fill-opacity: 0.4;
  fill-rule: evenodd;
  stroke-linejoin: round;
}

.handle {
  fill: white;
  stroke: #2c292d;
}

.halo,
.selected {
  fill: none;
  stroke: white;
  stroke-linejoin: round;
}

.selected {
  stroke: #2c292d;
}
