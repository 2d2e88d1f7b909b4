/* The margin below keeps room on the canvas for two lanes of gravel and the case. Large type makes
   the canvas taller, and so what's drawn on it larger. */
header {
  position: relative;
  margin: 14px 16px max(160px, 10rem);
  display: grid;
  grid-template-columns: minmax(0, 17rem) auto minmax(0, 17rem);
  gap: 5px;
  align-items: start;
  justify-content: space-between;

  /* A touch screen's text is larger, and this is the most that three columns have room for. */
  font-size: min(1em, 3.5vw - 0.48rem);
}

.panel {
  padding: 9px 14px;
  border-radius: var(--radius);
  background: rgb(9 30 38 / 0.86);
  color: #dcebe6;
  font-variant-numeric: tabular-nums;
}

section { display: grid; grid-template-columns: 1fr auto; gap: 5px 0; align-items: center }
h2 { margin: 0; color: #fbf1d8; font-size: 1.05em; white-space: nowrap }
p { display: flex; grid-column: 1 / -1; gap: 5px; align-items: center; margin: 0; color: var(--fill) }

.growth { --fill: #c6d98f }
.flood { --fill: #8fe0d0 }
.flood.too-light { --fill: #ffa596 }

.bar {
  position: relative;
  grid-column: 1 / -1;
  height: 7px;
  overflow: hidden;
  border-radius: 4px;
  background: rgb(255 255 255 / 0.18);
}

.bar div { height: 100%; background: var(--fill); transition: width 0.25s linear }
.bar i { position: absolute; inset-block: 0; width: 2px; background: var(--silt) }

.anchors, .anchors span { display: flex; gap: 2px }
.lost { opacity: 0.22 }

.middle { display: flex; gap: 5px }
.middle button { width: 42px; height: auto; min-height: 36px; padding: 0; border: 0 }
.score { padding-block: 5px; white-space: nowrap }
.score b { color: #f5d283; font: bold 1.5em var(--font-heading) }

/* The daily's gem and par go under the score, which is shorter than the gauges beside it. */
header:has(.daily) section { grid-row: 1 / 3 }
header:has(.daily) .growth { grid-column: 1 }
header:has(.daily) .flood { grid-column: -2 }
.daily { display: flex; grid-area: 2 / 2; gap: 1em; justify-content: center; padding-block: 3px }
.daily span { display: flex; gap: 0.3em; align-items: center }
.daily b { color: #f5d283; font: bold 1.2em var(--font-heading) }
.panel.unsaved { grid-column: 1 / -1; justify-self: center; padding-block: 2px; color: #ffa596 }

/* Each of these widths grows with the browser's default font, as the gauges do. */
@media (width <= max(620px, 38.75em)), (max-height: 480px) {
  header { margin-top: 5px; margin-inline: 5px; font-size: 0.72rem }
  .panel { padding: 5px 8px }
  section { gap: 2px 0 }
}

/* A phone on its side has no height to spare, so the two rows fit beside the gauges. */
@media (max-height: 480px) and (width > max(500px, 31.25em)) {
  header:has(.daily) { row-gap: 2px }
  header:has(.daily) .middle button { min-height: 32px }
  .daily { padding-block: 1px }
}

@media (width <= max(620px, 38.75em)) and (min-height: 481px), (width <= max(500px, 31.25em)) {
  header { grid-template-columns: minmax(0, 1fr) minmax(0, 1fr) }
  .middle { grid-area: 2 / 1 / 3 / 3 }
  .score { margin-right: auto }
  header:has(.daily) section { grid-row: 1 }
  .daily { grid-area: 3 / 1 / 4 / 3; padding-block: 2px }
}

/* With large type, a phone has no room for the gauges side by side. The canvas makes up for the
   height that they take, or the gravel would shrink to fit two lanes. */
@media (320px <= width < 20em) {
  header { margin-bottom: 13rem }
  .growth, header:has(.daily) .growth { grid-area: 1 / 1 / 2 / 3 }
  .flood, header:has(.daily) .flood { grid-area: 2 / 1 / 3 / 3 }
  .middle { grid-row: 3 }
  .daily { grid-row: 4 }
}
