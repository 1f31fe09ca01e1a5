.chart {
  width: 100%;
  max-width: 27rem;
  margin-inline: auto;
  cursor: crosshair;
  overflow: visible;
  touch-action: pan-y pinch-zoom;
  user-select: none;
}

.unclaimed { fill: var(--border) }
.swatch { background: var(--border) }
.graticule { fill: none; stroke: white; stroke-width: 0.6; opacity: 0.45 }
.corner { fill: var(--muted-foreground); font-size: 13px }

.owner {
  fill: white;
  stroke: #102c4899;
  stroke-width: 3;
  stroke-linejoin: round;
  paint-order: stroke;
  font: italic 700 16px var(--font-heading);
}

.ring { fill: transparent; stroke: var(--navy); stroke-width: 6; cursor: grab }
.ring circle:last-child { stroke: white; stroke-width: 3 }

/* It reaches a fingertip past the ring, even over the chart's edge. */
.grip { stroke: none; cursor: crosshair }

#legend-title { margin-block: -0.4rem; text-align: center }
ul { display: flex; flex-wrap: wrap; justify-content: center; margin: -0.4rem -0.6rem 0; padding: 0; list-style: none }
li { max-width: 100%; margin: 0 }
button { max-width: 100%; height: auto; padding-inline: 0.45rem }
