.title {
  position: absolute;
  inset: 0;
  display: grid;
  grid-template-rows: clamp(60px, 20dvh, 150px) auto;
  align-items: start;
  justify-items: center;
  padding: 0 10px 10px;
  overflow-y: auto;
}

h1 {
  align-self: center;
  margin: 0 0 0.6em;
  color: #0e3a40;
  font-size: min(4rem, 9vw, 9dvh);
  font-weight: 700;
  line-height: 1;
  text-shadow: 0 0 14px #fdf0c8, 0 0 4px #fdf0c8;
}

form {
  display: grid;
  gap: 16px;
  width: min(100%, 620px);
  max-width: none;
  margin-top: 20px;
  padding: 22px 28px;
  border-radius: 20px;
  background: rgb(9 30 38 / 0.74);
  color: #dcebe6;
  font-size: 1rem;
}

.lead { margin: 0; color: #fbf1d8; font: italic 1.2em var(--font-heading); text-align: center }
.example { font-size: min(1.35rem, 3.4vw) }

ul { display: grid; gap: 4px; justify-self: center; margin: 0; padding: 0; list-style: none }
li { margin: 0 }
b { color: #f5d283 }

.waters { display: grid; grid-template-columns: 1.3fr repeat(3, 1fr); gap: 8px }

.waters label {
  display: flex;
  flex-direction: column;
  gap: 0;
  align-items: center;
  padding: 8px;
  border: 2px solid rgb(255 255 255 / 0.16);
  border-radius: var(--radius);
  text-align: center;
  cursor: pointer;
}

.waters label:has(:checked) { border-color: #f5d283; background: rgb(245 210 131 / 0.12) }
.waters label:has(:focus-visible) { outline: 2px solid white; outline-offset: 2px }
.waters label:first-child small { max-width: none }
.waters small { max-width: 8.5em; color: #b9d8d2; font-size: 0.8em; line-height: 1.25 }
.waters small:is(.best, .standing) { color: #fbf1d8; font-weight: 700 }

/* Begin stays in sight where the screen has to scroll. */
button {
  position: sticky;
  bottom: 0;
  justify-self: center;
  min-height: 44px;
  padding-inline: 56px;
  font-size: 1.1em;
  font-weight: 700;
}

@media (max-width: 620px), (max-height: 740px) {
  form { gap: 10px; margin-top: 0; padding: 14px; font-size: 0.88rem }
}

/* On a phone, the daily has a row to itself. */
@media (max-width: 500px) {
  .waters { grid-template-columns: repeat(3, 1fr); gap: 6px }
  .waters label { padding: 4px }
  .waters label:first-child { grid-column: 1 / -1; flex-flow: row wrap; gap: 0 0.6em; justify-content: center }
}

@media (max-height: 480px) {
  .title { grid-template-rows: 12dvh auto; padding-bottom: 4px }
  h1 { margin: 0 }
  form { gap: 5px; padding: 6px 14px }
  ul { gap: 0 }
  .waters label { padding: 3px }
  .waters small { max-width: none }
}
