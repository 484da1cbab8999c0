.family { position: relative; flex: none; min-width: 16px; padding: 0 3px; border-radius: 8px; color: var(--panel); font: 700 11px/16px var(--font-sans); text-align: center; }
.tags { position: absolute; inset: 0; overflow: hidden; pointer-events: none; }

/* A tag stands on a stem, clear of its seed's ring. */
.tag { position: absolute; display: grid; translate: -50% calc(-100% - 19px); }
.tag::after { content: ""; position: absolute; top: 100%; left: calc(50% - 0.5px); width: 1px; height: 14px; background: var(--ink); opacity: 0.7; }
.tag .family { box-shadow: 0 0 0 2px var(--panel); }
.tag small { position: absolute; bottom: calc(100% + 3px); left: 50%; translate: -50%; padding: 0 5px; border-radius: 8px; background: var(--glass); color: var(--ink); font-size: 11px; line-height: 16px; white-space: nowrap; }
