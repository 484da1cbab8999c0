.toolbar { position: absolute; top: 12px; right: 12px; display: grid; justify-items: end; gap: 6px; pointer-events: none; }
.tools { display: flex; align-items: center; gap: 2px; padding: 4px; border: 1px solid var(--line); border-radius: 11px; background: var(--glass); pointer-events: auto; }
p { max-width: 190px; margin: 0 4px; font-size: 12px; text-align: right; text-shadow: 0 0 4px #080b16, 0 0 10px #080b16; }
.looks { position: absolute; bottom: 12px; left: 14px; }

@media (max-width: 760px) {
  .looks { bottom: 12px; left: 6px; }
  .looks button { padding-inline: 6px; }
  .toolbar { top: auto; bottom: 8px; right: 8px; }
  p { display: none; }
}
