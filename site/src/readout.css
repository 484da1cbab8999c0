.readout { position: absolute; top: 14px; left: 18px; display: grid; gap: 9px; margin: 0; pointer-events: none; text-shadow: 0 0 4px #080b16, 0 0 10px #080b16; }
dt { font-size: 10.5px; letter-spacing: 0.09em; text-transform: uppercase; color: var(--soft); }
dd { margin: 0; font: 22px/1.15 var(--font-heading); font-variant-numeric: lining-nums tabular-nums; }
dd.words { font-size: 16px; line-height: 1.4; }
dd.broken { font: 12px/1.4 var(--font-sans); color: var(--rose); }
.families dd { font-size: 15px; line-height: 1.35; }
.families svg { width: 9px; margin-right: 7px; }
.notice { position: absolute; inset: auto 12px 12px 230px; display: flex; justify-content: end; pointer-events: none; }
.notice p { display: flex; align-items: center; gap: 12px; margin: 0; padding: 6px 14px; border: 1px solid var(--line); border-radius: 10px; background: var(--glass); font-size: 13px; pointer-events: auto; }
.notice button { flex: none; }

@media (max-width: 760px) {
  .readout { top: 8px; left: 12px; right: 12px; grid-auto-flow: column; justify-content: space-between; }
  .notice { bottom: 58px; left: 12px; }
  .families { position: absolute; top: 40px; }
  dt { font-size: 9px; }
  dd, dd.words { font-size: 14px; line-height: 1.3; }
  dd.broken { font-size: 10px; }
}
