.reader { display: grid; grid-template-columns: 6.5rem minmax(0, 1fr) auto auto; align-items: center; gap: 10px 16px; margin-top: 6px }
.reader > input { width: 100% }

.play-on { font-variant-numeric: tabular-nums }

.key { grid-column: 1 / -1; display: flex; flex-wrap: wrap; align-items: center; gap: 4px 16px; font-size: 0.85rem }
.key i { display: inline-block; width: 18px; height: 9px; margin-inline-end: 5px; border-radius: 5px }
.key .lake { border: 1px solid }

.shelf { grid-column: 1 / -1 }
.shelf h2 { margin: 0 0 10px; color: var(--paper); font-size: 1.4rem; font-weight: 400 }
.shelf h2 small { margin-inline-start: 12px; color: #a3b4bb; font: 0.85rem var(--font-sans); letter-spacing: 0 }
.shelf ol { display: grid; grid-template-columns: repeat(10, 1fr); gap: 10px 8px; margin: 0; padding: 0; list-style: none }
.shelf li { min-width: 0; margin: 0 }

.shelf button {
  display: flex;
  flex-wrap: wrap;
  justify-content: space-between;
  gap: 2px 0;
  width: 100%;
  padding: 0;
  color: #a3b4bb;
  font-size: 0.78rem;
}

.shelf canvas { display: block; width: 100%; border-radius: 2px }
.shelf .floods { display: flex; flex-wrap: wrap; gap: 2px; width: 100%; font-size: inherit }
.shelf .floods:has(b) { margin-bottom: 6px }
.shelf .floods b { padding: 0 5px; border-radius: 4px; background: #2f7ba3; color: white; line-height: 1.4 }
.shelf .perfect span:last-of-type { color: #8fe0ac; font-weight: 700 }
.shelf button:hover canvas { outline: 2px solid #ffffff80 }
.shelf [aria-current="true"] canvas { outline: 3px solid #8fd3f2 }

@media (max-width: 900px) {
  .shelf ol { grid-template-columns: repeat(5, 1fr); gap: 8px 5px }
  .shelf h2 small { display: block; margin: 0 }
  .shelf button { font-size: 0.68rem }
}

@media (max-width: 640px), (max-height: 500px) {
  .reader { grid-template-columns: 1fr 1fr }
  .reader > input { grid-area: 1 / 1 / 2 / 3 }
  .play-on { grid-area: 2 / 1 / 3 / 3 }
}
