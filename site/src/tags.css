.family { position: relative; flex: none; min-width: 16px; padding: 0 3px; border-radius: 8px; color: var(--panel); font: 700 11px/16px var(--font-sans); text-align: center; }
