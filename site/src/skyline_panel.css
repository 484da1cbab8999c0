.repeats { display: flex; flex: 1; align-items: center; gap: 6px; min-width: 0; padding: 3px 24px 3px 3px; overflow-x: auto; scrollbar-width: none; font-size: 12.5px; mask-image: linear-gradient(to left, transparent, black 32px); }
.repeats button { flex: none; padding: 3px 11px; border: 1px solid var(--line); border-radius: 99px; color: var(--soft); font-size: inherit; font-variant-numeric: tabular-nums; white-space: pre; }
.repeats button.featured { border-color: var(--faint); color: var(--ink); }
.repeats button[aria-pressed=true] { border-color: var(--gold); }
.featured .echo { color: var(--gold); }
.featured .source { color: var(--sky); }

.heading { display: flex; flex-flow: row-reverse wrap; align-items: center; gap: 0 12px; }
.comparison { display: flex; align-items: center; justify-content: space-between; gap: 8px; }
.comparison p { margin: 0; font-size: 12.5px; overflow-wrap: anywhere; }
.comparison button { flex: none; }
.key { margin-right: 6px; font-weight: 500; color: var(--mint); }
.key::before { content: ""; display: inline-block; width: 18px; margin-right: 6px; border-top: 2px solid; vertical-align: middle; }
.theirs { color: var(--mint); }

/* A second line would move the chart under the pointer. */
.legend { flex: 1 250px; min-width: 0; overflow: hidden; text-overflow: ellipsis; white-space: nowrap; margin: 2px 0 0; font-size: 12px; color: var(--soft); }
.legend b { font-weight: 500; color: var(--ink); }
svg { display: block; width: 100%; }
path { vector-effect: non-scaling-stroke; }
.bars { height: clamp(60px, 11dvh, 120px); overflow: visible; cursor: pointer; }
.bars .all { fill: var(--faint); }
.bars .source { fill: var(--sky); }
.bars .echo { fill: var(--gold); }
.bars .compared { fill: none; stroke: var(--mint); stroke-width: 1.5; }
.bars .break { stroke: var(--rose); stroke-dasharray: 3 3; }
.bars .cursor { stroke: white; }

.swags { position: relative; }
.swags svg { height: 26px; }
.swags path { fill: none; stroke: var(--faint); opacity: 0.6; }
.swags path.featured { stroke: var(--ink); opacity: 0.9; }
.swags span { position: absolute; bottom: -3px; translate: -50%; padding: 0 6px; background: var(--panel); font-size: 11.5px; white-space: nowrap; }
