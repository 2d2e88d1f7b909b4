footer {
  display: grid;
  gap: 8px;
  justify-items: center;
  padding: 0 10px 16px;
}

/* The height is fixed, so that the canvas isn't resized whenever the advice changes.
   The advice always fits, and the list of endings scrolls if it needs more than what's left. */
.guidance {
  display: flex;
  flex-direction: column;
  gap: 5px;
  justify-content: center;
  height: 3.9rem;
  text-align: center;
}

p { margin: 0; font-size: 1.1rem; line-height: 1.25 }
p.long { font-size: clamp(0.9rem, 1.8vw, 1.1rem) }
.mood-calm { color: #dcebe6 }
.mood-good { color: #f5d283 }
.mood-bad { color: #ffa596 }

ul {
  display: flex;
  flex-wrap: wrap;
  gap: 0 1.2em;
  justify-content: center;
  margin: 0;
  padding: 0;
  overflow-y: auto;
  list-style: none;
  color: #93b3b1;
  font-size: 0.85rem;
}

li { margin: 0 }
b { color: #fbf1d8; font: bold 1.2em var(--font-heading); letter-spacing: 0.04em }

.buttons { display: flex; gap: 8px; justify-content: center; width: 100% }
.buttons.finished { visibility: hidden }
button { min-height: 44px; padding-inline: 16px; font-size: 0.95rem; touch-action: manipulation }
button.primary { padding-inline: 34px; font-weight: 700 }

/* These widths grow with the browser's default font, as the buttons do. */
@media (width <= max(620px, 38.75em)) {
  footer { padding-bottom: 10px }
  .guidance { height: 5rem; gap: 3px }
  p { font-size: 0.95rem }
  p.long { font-size: clamp(0.8rem, 3.4vw, 0.95rem) }
  ul { font-size: 0.75rem }
  .buttons { gap: 5px }

  button, button.primary {
    flex: 1;
    flex-direction: column;
    gap: 2px;
    height: 54px;
    padding: 0;
    font-size: 0.8rem;
  }
}

@media (max-height: 480px) and (width >= max(440px, 27.5em)) {
  footer { gap: 2px; padding-bottom: 4px }
  .guidance { height: 2.5rem; gap: 0 }
  p { font-size: 0.9rem }

  /* There's room for just two lines, so long advice takes the endings' place, or else shrinks. */
  p.long { font-size: 0.9rem }
  p.long + ul { display: none }
  p.long:only-child { font-size: clamp(0.7rem, 1.8vw, 0.9rem); line-height: 1.1 }
  ul { font-size: 0.7rem }
  button { min-height: 34px }
}
