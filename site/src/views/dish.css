.dish {
  position: relative;
  width: var(--dish);
  height: var(--dish);
  min-height: 0;
  padding: 0;
  border-radius: 50%;
  transition: scale 0.12s;
}

svg { display: block; width: 100%; height: 100%; overflow: visible; }
.rim { fill: color-mix(in srgb, var(--tint) 8%, var(--sheet)); stroke: #566082; stroke-width: 2.5; }
.kept { fill: var(--tint); }
.excluded { fill: var(--excluded); }
.cross { stroke: var(--caution); stroke-width: 7; stroke-linecap: round; opacity: 0; }

.pointed { scale: 1.1; }
.pointed .rim { stroke: white; }
[aria-pressed="true"] .cross { opacity: 1; }
[aria-pressed="true"] .rim { stroke: var(--caution); stroke-dasharray: 7 6; }

span {
  position: absolute;
  right: -2px;
  bottom: -1px;
  min-width: 15px;
  max-width: 100%;
  padding: 0 3px;
  overflow: hidden;
  border-radius: 8px;
  background: #2b3350;
  color: white;
  font: 600 10px/15px var(--font-sans);
  text-align: center;
  text-overflow: ellipsis;
  white-space: nowrap;
}
