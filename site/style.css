@import "stet/look";

@palette { color: #f0c060; gray: cool }

:root {
  --radius: 12px;
  --font-heading: "Iowan Old Style", "Palatino Linotype", Georgia, "DejaVu Serif", serif;
  --silt: #091e26;
  background: var(--silt);
}

main {
  display: grid;
  grid-template: minmax(min-content, 1fr) auto / minmax(0, 1fr);
  height: 100dvh;
  background: var(--silt);
}

.scene { position: relative; min-height: 220px }

canvas {
  position: absolute;
  width: 100%;
  height: 100%;
  outline: none;
  cursor: pointer;
  touch-action: manipulation;
  -webkit-tap-highlight-color: transparent;
}

dialog { background: #0d2a33; color: #dcebe6 }
dialog:not(.confirm) { width: min(100% - 20px, 620px); max-width: none }
dialog h2 { color: #fbf1d8; font-size: 1.5rem }
dialog p b { color: #f5d283 }
