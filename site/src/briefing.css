.briefing h2 { margin: 0 0 4px; color: var(--paper); font-size: 1.5rem; font-weight: 400 }
.briefing p { margin: 0; color: #c3d0d5; font-size: 0.92rem; line-height: 1.4 }

.remark { display: block; color: inherit; font-size: 0.92rem; line-height: 1.4 }
.briefing .best { color: #f2c14e }
.briefing .borrowed, .briefing .unkept { color: #ffb9a3 }
