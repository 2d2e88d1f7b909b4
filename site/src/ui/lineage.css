ol {
  display: flex;
  flex-wrap: wrap;
  gap: 0.8em 0;
  justify-content: center;
  margin: 0;
  padding: 0 0 0.3em;
  list-style: none;
}

li, span { display: flex; align-items: center; margin: 0 }
li:not(:last-child)::after { content: "→" / ""; margin-inline: 0.4em; color: #b9d8d2 }

b {
  position: relative;
  width: 1.65em;
  border-radius: 46% 54% 42% 50%;
  color: white;
  font: bold 1em / 1.65 var(--font-heading);
  text-align: center;
}

b:nth-child(even) { border-radius: 55% 42% 52% 44% }
.quartz { background: linear-gradient(#fbf1d8, #cdb384); color: #3d2c18 }
.slate { background: linear-gradient(#8399c4, #3d4a73) }
.garnet { background: linear-gradient(#dc5f63, #842238) }
.kept::after { content: ""; position: absolute; inset: auto 0 -0.3em; height: 0.14em; background: #f5d283 }
