@import "stet/look";

@palette { color: #f0c060; gray: cool }

:root {
  --radius: 12px;
  --font-heading: "Iowan Old Style", "Palatino Linotype", Georgia, "DejaVu Serif", serif;
  --silt: #091e26;
  background: var(--silt);
}

main {
  display: grid;
  grid-template: minmax(220px, 1fr) auto / minmax(0, 1fr);
  height: 100dvh;
  background: var(--silt);
}

.scene { position: relative }

canvas {
  position: absolute;
  width: 100%;
  height: 100%;
  outline: none;
  cursor: pointer;
  touch-action: manipulation;
  -webkit-tap-highlight-color: transparent;
}
