.readout { position: absolute; top: 12px; left: 14px; display: flex; flex-direction: column; gap: 9px; min-width: 136px; max-height: calc(100% - 72px); margin: 0; padding: 9px 12px; border-radius: 11px; background: var(--glass); pointer-events: none; }
dt { font-size: 10.5px; letter-spacing: 0.09em; text-transform: uppercase; color: var(--soft); }
dd { margin: 0; font: 22px/1.15 var(--font-heading); font-variant-numeric: lining-nums tabular-nums; }
dd.words { font-size: 16px; line-height: 1.4; }
dd.broken { font: 12px/1.4 var(--font-sans); color: var(--rose); }
.families { padding-bottom: 2px; overflow: auto; scrollbar-width: thin; pointer-events: auto; }
.families dd { display: flex; align-items: center; gap: 7px; font-size: 15px; line-height: 1.35; }
.notice { position: absolute; inset: auto 12px 12px 230px; display: grid; justify-items: end; gap: 6px; pointer-events: none; }
.notice p { display: flex; align-items: center; gap: 12px; margin: 0; padding: 6px 14px; border: 1px solid var(--line); border-radius: 10px; background: var(--glass); font-size: 13px; pointer-events: auto; }
.notice :is(.unlaid, .unstored, .unkept) { pointer-events: none; }
.notice button { flex: none; }

@media (max-width: 760px) {
  .readout { inset: 0 0 auto; padding: 6px 12px; border-radius: 0; flex-direction: row; justify-content: space-between; }
  .notice { bottom: 58px; left: 12px; }
  .families { position: absolute; top: 100%; left: 0; display: flex; align-items: center; gap: 12px; max-width: 100%; padding: 6px 28px 8px 12px; background: var(--glass); mask-image: linear-gradient(to left, transparent, black 24px); }
  .families dd { gap: 4px; }
  dt { font-size: 9px; }
  dd, dd.words { font-size: 14px; line-height: 1.3; }
  dd.broken { font-size: 10px; }
}

/* The tools and the colors take two rows here. */
@media (max-width: 500px), (min-width: 640px) and (max-width: 760px) and (max-height: 560px) {
  .notice { bottom: 92px; }
}

/* A phone on its side has no room under the other numbers. */
@media (min-width: 761px) and (max-height: 560px) {
  .readout { max-height: none; }
  .families { position: absolute; top: 0; left: calc(100% + 6px); max-height: 38dvh; padding: 9px 12px; border-radius: 11px; background: var(--glass); }
}
