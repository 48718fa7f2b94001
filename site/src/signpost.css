nav { display: flex; gap: 4px }
nav button { position: relative; min-width: 36px; padding: 0 10px }
nav [aria-current="true"] { background: var(--paper); color: var(--ink) }
nav .won::after { content: "★"; position: absolute; top: -7px; right: -3px; color: #f2c14e; font-size: 0.9rem }
