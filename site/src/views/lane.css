.lane {
  position: relative;
  display: flex;
  flex-direction: column;
  padding: 3px 0;
  cursor: crosshair;
  touch-action: pan-y pinch-zoom;
  -webkit-user-select: none;
  user-select: none;
}

.band {
  position: absolute;
  inset-block: 0;
  border-inline: 1px solid color-mix(in srgb, var(--caution) 65%, transparent);
  background: color-mix(in srgb, var(--caution) 10%, transparent);
  pointer-events: none;
}
