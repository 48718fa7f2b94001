.console { container: console / inline-size }
.controls { display: grid; grid-template-columns: 1fr auto auto auto; align-items: start; gap: 0 14px }

.advice, .controls::before {
  grid-area: 1 / 1 / 2 / -1;
  align-self: center;
  margin: 0;
  color: var(--paper);
  font: 1.12rem/1.2 var(--font-heading);
}

/* The longest advice keeps room for any other, in any font, so that nothing moves when it changes. */
.controls::before {
  content: "Estimate: Another neck would give way before Aldermoor's. Small floods may change that. A flood of 12 might strand Nettleham, Underbank, Cressing, Dabchick and Eelbrook.";
  visibility: hidden;
}

/* The gauge's marks stand in this line's margin. */
.certainty { grid-column: 1 / -1; margin: 0 0 20px; color: #a3b4bb; font-size: 0.8rem; line-height: 1.2 }

.gauge { container-type: inline-size; min-width: 0 }
.gauge p { display: flex; justify-content: space-between; margin: 6px 0 0; font-size: 0.9rem }
.gauge ol { display: flex; gap: 3px; margin: 0; padding: 0; list-style: none }

.gauge li {
  position: relative;
  display: grid;
  flex: 1;
  place-items: center;
  height: 34px;
  margin: 0;
  border-radius: 4px;
  font-weight: 600;
  font-variant-numeric: tabular-nums;
  transition: background-color 0.12s;
}

.gauge button {
  position: absolute;
  inset: 0;
  width: 100%;
  min-width: 0;
  height: 100%;
  min-height: 0;
  padding: 0;
  border-radius: inherit;
  color: inherit;
  font: inherit;
  text-align: center;
  touch-action: manipulation;
  user-select: none;
  -webkit-user-select: none;
}

.gauge button:focus-visible { z-index: 1; outline: 2px solid white; outline-offset: 1px }
@media (hover: hover) { .gauge button:hover { background: #ffffff30 } }

/* This ring is where a picked flood will stop. */
.gauge [aria-current="true"] { box-shadow: inset 0 0 0 3px #f2c14e, 0 0 8px #f2c14e }

.unit-dry { background: #ffffff12; color: #8fa3ab }
.unit-full { background: #2f7ba3; color: white }
.unit-poured { background: #eaf8ff; color: #123b52; box-shadow: 0 0 10px #bfe9ff99 }

.mark {
  position: absolute;
  bottom: calc(100% + 2px);
  padding: 0 6px;
  border-radius: 8px;
  background: #6f6557;
  color: white;
  font-size: 0.75rem;
  line-height: 16px;
}

.mark.gain { background: #1c7a48 }
.mark.loss { background: #c4301c }

/* An estimate is drawn in dashes, and its mark is hollow. */
.gauge .estimate { outline: 1px dashed #ffffff80; outline-offset: -1px }
.estimate .mark { outline: 1px dashed; outline-offset: -1px; background: none; color: #c3d0d5 }
.estimate .mark.gain { color: #8fe0ac }
.estimate .mark.loss { color: #ffb9a3 }

@container (max-width: 420px) {
  .mark { padding: 0 3px }
  .estimate .mark { padding: 0; outline: none }
}

.flood {
  gap: 12px;
  height: 60px;
  padding: 0 26px;
  border: 0;
  border-radius: 10px;
  background: #8fd3f2;
  box-shadow: 0 4px 0 #3b86ab;
  color: #0d2c3d;
  font-size: 1.15rem;
  font-weight: 700;
  text-align: start;
  touch-action: none;
  user-select: none;
  -webkit-user-select: none;
  -webkit-touch-callout: none;
}

.flood small { display: block; color: inherit; font-size: 0.75rem; font-weight: 400 }
.flood.dry { background: #8ba0aa; box-shadow: 0 4px 0 #566a74 }
.flood[aria-pressed="true"] { translate: 0 4px; background: #eaf8ff; box-shadow: 0 0 22px #8fd3f2 }

.pace { display: grid; gap: 4px; width: 92px }
.pace button { justify-content: start; min-height: 28px; height: 28px; padding: 0 10px }

.take-back { flex-direction: column; gap: 2px; width: 68px; height: 60px; padding: 0; font-size: 0.78rem }

/* With less room, the gauge has a row to itself. */
@container console (max-width: 660px) {
  .controls { grid-template-columns: minmax(0, 1fr) auto auto; gap: 0 8px }
  .advice, .controls::before { font-size: 0.88rem }
  .certainty { margin-bottom: 19px; font-size: 0.75rem }
  .gauge { grid-column: 1 / -1; margin-bottom: 6px }
  .gauge ol { gap: 2px }
  .gauge li { height: 26px; font-size: 0.8rem }
  .gauge p { margin-top: 2px; font-size: 0.8rem }
  .flood { gap: 6px; padding: 0 6px; font-size: 1.05rem; line-height: 1.1; white-space: normal }
  .flood small { display: none }
  .pace { width: 76px }
  .pace button { gap: 4px; padding: 0 6px }
  .take-back { width: 62px; font-size: 0.72rem }
}

@container console (max-width: 295px) {
  .advice, .controls::before { font-size: 0.82rem }
  .certainty { font-size: 0.7rem }
  .flood { font-size: 1rem }
  .flood span { max-width: 4em }
}
