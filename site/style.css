@import "stet/look";

@palette { color: #f0c060; gray: cool }

:root {
  --radius: 12px;
  --font-heading: "Iowan Old Style", "Palatino Linotype", Georgia, "DejaVu Serif", serif;
  --silt: #091e26;
  background: var(--silt);
}

main {
  display: grid;
  grid-template: minmax(min-content, 1fr) auto / minmax(0, 1fr);
  height: 100dvh;
  background: var(--silt);
}

.scene { position: relative; min-height: 220px }

canvas {
  position: absolute;
  width: 100%;
  height: 100%;
  outline: none;
  cursor: pointer;
  touch-action: manipulation;
  -webkit-tap-highlight-color: transparent;
}

/* News appears at the water's surface, and never gets in the way of a click on a stone. */
.toasts {
  --toasts-inset: clamp(60px, 11dvh, 110px) 0 auto 0;
  width: max-content;
  max-width: 94vw;
  margin-inline: auto;
}

.toasts, .toast { pointer-events: none }
.toast { padding: 8px 16px; border: 0; background: #fbf1d8; color: #3d2c18; font-weight: 600 }
.toast button { display: none }

dialog { background: #0d2a33; color: #dcebe6 }
dialog:not(.confirm) { width: min(100% - 20px, 620px); max-width: none }
dialog h2 { color: #fbf1d8; font-size: 1.5rem }
dialog p b { color: #f5d283 }
