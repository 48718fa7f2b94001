@import "stet/look";

@palette { color: #3f93bd; gray: cool }

:root {
  --font-heading: "Iowan Old Style", "Palatino Linotype", Palatino, Georgia, serif;
  --paper: #f5edd8;
  --ink: #3b2f26;
}

html, body { background: #14222a }

/* The map is as wide as it can be while the controls below it still fit the window. */
.desk {
  --map-width: max(30rem, (100dvh - 225px) * 1200 / 680);
  --side-width: 19rem;
  max-width: calc(var(--map-width) + var(--side-width) + 64px);
  margin: 0 auto;
  padding: 0 20px 16px;
  background: none;
  outline: none;
}

.desk > header { display: flex; align-items: center; gap: 8px; height: 60px }
.desk > header h1 { margin: 0 auto 0 0; color: var(--paper); font-size: 1.6rem; font-weight: 400; white-space: nowrap }

.desk > main { display: grid; grid-template-columns: minmax(0, 1fr) var(--side-width); gap: 24px; align-items: start }
.table { display: grid; grid-template-columns: minmax(0, 1fr); gap: 10px }
.desk h2 { font-family: var(--font-heading) }
.desk aside { display: grid; gap: 14px }

.frame { position: relative; padding: 7px; border-radius: 3px; background: var(--paper); box-shadow: 0 6px 24px #0008 }
.map { display: block; width: 100%; aspect-ratio: 1200 / 680; outline: 1px solid var(--ink) }

.year {
  position: absolute;
  top: 16px;
  right: 16px;
  margin: 0;
  padding: 2px 14px;
  border: 3px double var(--ink);
  background: var(--paper);
  color: var(--ink);
  font: 1.6rem/1.3 var(--font-heading);
  font-variant-numeric: lining-nums tabular-nums;
}

.verdict { display: grid; gap: 8px; padding: 14px 16px; border-radius: 3px; background: var(--paper); color: var(--ink) }
.verdict h2 { margin: 0; color: inherit; font-size: 1.5rem; font-weight: 400 }
.verdict p { margin: 0; font: 1rem/1.35 var(--font-heading) }

.tools { display: flex; gap: 2px; margin-inline-start: 10px }
.surveying { grid-column: 1 / -1; margin: 35dvh 0; color: var(--paper); font: italic 1.5rem var(--font-heading); text-align: center }
