.premise {
  position: absolute;
  z-index: 1;
  inset: auto 18px 18px;
  width: fit-content;
  max-width: 34rem;
  margin: 0 auto;
  padding: 7px 18px;
  border: 3px double var(--ink);
  background: var(--paper);
  color: var(--ink);
  font: 1rem/1.3 var(--font-heading);
  text-align: center;
  text-wrap: balance;
}

.notice { display: flex; align-items: center; gap: 6px; border-color: #c4301c }
.notice p { margin: 0 }
.notice button { flex: none; width: 28px; min-width: 0; height: 28px; min-height: 0 }

.help { width: 58rem }
.help h2 { font-size: 1.5rem; font-weight: 400; outline: none }
.help ul { display: grid; gap: 12px; margin: 0 0 16px; padding: 0; list-style: none }
.help li { display: grid; grid-template-columns: 32px 1fr; gap: 14px; margin: 0 }
.help p { margin: 0 }

.sign { display: grid; place-items: center; height: 32px; border-radius: 50%; color: white }
.water { background: #2f7ba3 }
.picked { border-radius: 4px; box-shadow: inset 0 0 0 3px #f2c14e }
.bank { background: var(--paper); color: #60381c }
.guess { border: 1px dashed; color: inherit }
.back { background: #6f6557 }
.helps { background: #1c7a48 }
.harms { border-radius: 0; background: #c4301c; clip-path: polygon(50% 0, 100% 50%, 50% 100%, 0 50%) }

@media (max-width: 1100px), (max-height: 700px), (orientation: portrait) {
  .premise { inset: auto 10px 10px; padding: 4px 8px; font-size: 0.8rem }
}

@media (max-width: 640px) and (orientation: portrait), (max-width: 900px) and (orientation: landscape), (max-height: 640px) {
  .premise { position: static; margin-bottom: 5px; padding: 1px 4px; font-size: 0.75rem; line-height: 1.2 }
}
