.toolbar { position: absolute; top: 12px; right: 12px; display: grid; justify-items: end; gap: 6px; pointer-events: none; }
.tools { display: flex; align-items: center; gap: 2px; padding: 4px; border: 1px solid var(--line); border-radius: 11px; background: var(--glass); pointer-events: auto; }
p { max-width: 204px; margin: 0; padding: 4px 9px; border-radius: 8px; background: var(--glass); font-size: 12px; text-align: right; }
.looks { position: absolute; bottom: 12px; left: 14px; }
