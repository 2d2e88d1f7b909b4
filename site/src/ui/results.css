.results { display: grid; gap: 12px; text-align: center }
.results h2 { margin: 0; font: bold 2.1rem var(--font-heading) }
h3, p { margin: 0 }

.cases { padding: 16px 8px; border-radius: var(--radius); background: var(--silt); font-size: min(0.9rem, 2.5vw) }
.total b { font: bold 2rem var(--font-heading) }
.row { justify-content: center }
.unsaved { color: #ffa596 }
