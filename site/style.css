@import "stet/look";

@palette { color: #3f93bd; gray: cool }

:root {
  --font-heading: "Iowan Old Style", "Palatino Linotype", Palatino, Georgia, serif;
  --paper: #f5edd8;
  --ink: #3b2f26;
}

html, body { background: #14222a }

/* The atlas scrolls and a game may not. If the map's width changed, its ground would be drawn again. */
html { scrollbar-gutter: stable }

/* The map is as wide as it can be while the controls below it still fit the window. */
.desk {
  --map-width: max(30rem, (100dvh - 245px) * 1200 / 680);
  --side-width: 19rem;
  --header-height: 60px;
  max-width: calc(var(--map-width) + var(--side-width) + 64px);
  margin: 0 auto;
  padding: 0 20px 16px;
  background: none;
  outline: none;
}

.desk > header { display: flex; align-items: center; gap: 8px; height: var(--header-height) }
.desk > header h1 { margin: 0 auto 0 0; color: var(--paper); font-size: 1.6rem; font-weight: 400; white-space: nowrap }

.desk > main { display: grid; grid-template-columns: minmax(0, 1fr) var(--side-width); gap: 24px; align-items: start }
.table { display: grid; grid-template-columns: minmax(0, 1fr); gap: 10px }
.desk h2 { font-family: var(--font-heading) }
.desk aside { display: grid; gap: 14px }

.stage { position: relative }
.frame { position: relative; padding: 7px; border-radius: 3px; background: var(--paper); box-shadow: 0 6px 24px #0008 }
.map { display: block; width: 100%; aspect-ratio: 1200 / 680; outline: 1px solid var(--ink) }

.year {
  position: absolute;
  top: 16px;
  right: 16px;
  margin: 0;
  padding: 2px 14px;
  border: 3px double var(--ink);
  background: var(--paper);
  color: var(--ink);
  font: 1.6rem/1.3 var(--font-heading);
  font-variant-numeric: lining-nums tabular-nums;
}

.tools { display: flex; gap: 2px; margin-inline-start: 10px }
.surveying { grid-column: 1 / -1; margin: 35dvh 0; color: var(--paper); font: italic 1.5rem var(--font-heading); text-align: center }

@media (max-width: 900px) {
  .desk { max-width: none; padding: 0 10px 16px }
  .desk > main { grid-template-columns: minmax(0, 1fr); gap: 18px }
  .desk > header h1 { font-size: 1.25rem }
  .year { top: 9px; right: 9px; padding: 0 8px; font-size: 1.1rem }
  .frame { padding: 4px }
}

@media (max-width: 700px) {
  .desk > header { gap: 2px }
  .desk > header h1 { font-size: min(1.25rem, 2.8vw) }
  .desk > header nav { gap: 0 }
  .tools { margin: 0 }
  .tools button { min-width: 0; width: 36px }
}

/* On a tall screen the map stands upright, and the river runs down toward the button. */
@media (max-width: 640px) and (orientation: portrait) {
  .desk { --header-height: 76px }
  .desk > header { flex-wrap: wrap; align-content: center; gap: 0 }
  .desk > header h1 { flex: 1; min-width: 0; font-size: min(1.25rem, 5.6vw) }
  .desk > header button { min-height: 0; height: 34px }
  .desk > header nav { order: 1; width: 100%; justify-content: space-between }
  .frame { width: min(100%, max(15rem, (100svh - 280px) * 680 / 1200)); margin: 0 auto }
  .map { aspect-ratio: 680 / 1200 }
  .year { top: auto; bottom: 9px }

  /* The verdict goes straight under the map, where the keeper was looking. */
  .desk > main { gap: 10px }
  .table, .desk aside { display: contents }
  .stage, .verdict { order: -1 }

  /* A game fills the screen. The controls keep to its foot, and the map has the room that's left. */
  .playing { display: grid; grid-template-rows: minmax(0, 1fr) auto; gap: 4px; height: calc(100svh - var(--header-height)); padding-bottom: 10px }
  .playing .stage { container: stage / size; display: flex; flex-direction: column }
  .playing .mount { container-type: size; display: grid; flex: 1; align-items: center }
  .playing .frame { width: min(100%, (100cqh - 8px) * 680 / 1200 + 8px) }
  .playing .year { right: 6px; bottom: 6px; padding: 0 4px; font-size: 0.9rem }

  /* Where that room is wider than it's tall, the map is larger lying flat. */
  @container stage (orientation: landscape) {
    .playing .frame { width: min(100%, (100cqh - 8px) * 1200 / 680 + 8px) }
    .playing .map { aspect-ratio: 1200 / 680 }
    .playing .year { top: 6px; bottom: auto }
  }
}

/* A game fills a small screen that's on its side, too. */
@media (orientation: landscape) and (max-width: 900px), (orientation: landscape) and (max-height: 640px) {
  .playing { grid-template-rows: minmax(0, 1fr) auto; height: calc(100svh - var(--header-height)); padding-bottom: 8px }
  .playing .stage { display: flex; flex-direction: column; align-self: stretch }
  .playing .mount { container-type: size; display: grid; flex: 1; place-items: center }
  .playing .frame { width: min(100%, (100cqh - 8px) * 1200 / 680 + 8px); padding: 4px }
}

/* On a phone that's on its side, the controls go beside the map. */
@media (max-height: 500px) and (orientation: landscape) {
  .desk { --header-height: 46px; max-width: none }
  .desk > header button { min-height: 0; height: 34px }
  .desk > main { grid-template-columns: minmax(0, 1fr) }
  .table { grid-template-columns: min(100% - 17rem, 62%, (100svh - 60px) * 1200 / 680) minmax(0, 1fr); align-items: center; gap: 10px }
  .playing { grid-template-rows: minmax(0, 1fr) }
  .playing .year { top: 6px; right: 6px; padding: 0 4px; font-size: 0.9rem }
}
