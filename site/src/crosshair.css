.layer {
  pointer-events: none;
}

.crosshair {
  position: absolute;
  width: 25px;
  height: 25px;
  translate: -50% -50%;
  border-radius: 50%;
}

/* A white edge keeps it readable over thread of any color. */
.crosshair:focus {
  background:
    linear-gradient(#2c292d 0 0) center / 100% 1px no-repeat,
    linear-gradient(#2c292d 0 0) center / 1px 100% no-repeat;
  filter: drop-shadow(0 0 1px white) drop-shadow(0 0 1px white);
}
