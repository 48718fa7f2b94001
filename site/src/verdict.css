.verdict { display: grid; gap: 8px; padding: 14px 16px; border-radius: 3px; background: var(--paper); color: var(--ink); outline: none }
.verdict h2 { margin: 0; color: inherit; font-size: 1.5rem; font-weight: 400 }
.verdict p { margin: 0; font: 1rem/1.35 var(--font-heading) }
.shared { justify-self: start; padding: 1px 8px; border-radius: 4px; background: #2f7ba3; color: white; font-size: 0.85rem }

/* One click or long press selects it all. The longest has some 150 floods. */
.address { max-height: 7rem; overflow-y: auto; font-size: 0.8rem; word-break: break-all; user-select: all; -webkit-user-select: all }
