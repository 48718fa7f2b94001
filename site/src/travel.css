nav { display: flex; gap: 4px }
nav button { position: relative; min-width: 36px; padding: 0 10px }
nav [aria-current="true"] { background: var(--paper); color: var(--ink) }
nav .won::after { content: "★"; position: absolute; top: -7px; right: -3px; color: #f2c14e; font-size: 0.9rem }

.briefing h2 { margin: 0 0 4px; color: var(--paper); font-size: 1.5rem; font-weight: 400 }
.briefing p { margin: 0; color: #c3d0d5; font-size: 0.92rem; line-height: 1.4 }

.remark { display: block; color: inherit; font-size: 0.92rem; line-height: 1.4 }
.briefing .best { color: #f2c14e }
.briefing .borrowed, .briefing .unkept { color: #ffb9a3 }
