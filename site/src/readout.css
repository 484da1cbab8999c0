.readout { position: absolute; top: 12px; left: 14px; display: flex; flex-direction: column; gap: 9px; min-width: 136px; max-height: calc(100% - 72px); margin: 0; padding: 9px 12px; border-radius: 11px; background: var(--glass); pointer-events: none; }
dt { font-size: 10.5px; letter-spacing: 0.09em; text-transform: uppercase; color: var(--soft); }
dd { margin: 0; font: 22px/1.15 var(--font-heading); font-variant-numeric: lining-nums tabular-nums; }
dd.words { font-size: 16px; line-height: 1.4; }
dd.broken { font: 12px/1.4 var(--font-sans); color: var(--rose); }
.families { padding-bottom: 2px; overflow: auto; scrollbar-width: thin; pointer-events: auto; }
.families dd { display: flex; align-items: center; gap: 7px; font-size: 15px; line-height: 1.35; }
.notice { position: absolute; inset: auto 12px var(--room-under-notices) var(--room-left-of-notices); display: grid; justify-items: end; gap: 6px; pointer-events: none; }
.notice p { display: flex; align-items: center; gap: 12px; margin: 0; padding: 6px 14px; border: 1px solid var(--line); border-radius: 10px; background: var(--glass); font-size: 13px; pointer-events: auto; }
.notice :is(.unlaid, .unstored, .unkept) { pointer-events: none; }
.notice button { flex: none; }
