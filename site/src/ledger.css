.tally { margin: 0 0 4px; color: var(--paper); font: 1.2rem var(--font-heading) }
.ledger ul { margin: 0; padding: 0; list-style: none }

.ledger li {
  display: grid;
  grid-template-columns: auto 1fr auto;
  align-items: center;
  gap: 4px 10px;
  margin: 0;
  padding: 5px 0;
  line-height: 1.2;
}

.flag { width: 18px; height: 12px }
.ambria { fill: #e8b23c }
.rosmark { fill: #d9648a }

.ledger small { display: block; color: #a3b4bb; font-size: 0.78rem }
.standing { align-self: start; color: #ffb9a3; font-size: 0.9rem; text-align: end }
.standing.home { color: #8fe0ac }

.ribbon { grid-column: 1 / -1; width: 100%; height: 6px; border-radius: 2px; background: #ffffff14 }

.chronicle p { margin: 0; color: #a3b4bb; font: italic 0.95rem/1.45 var(--font-heading) }
.chronicle p:last-child { color: var(--paper) }
