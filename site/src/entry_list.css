.notebook { outline: none; }
header { position: sticky; top: -24px; z-index: 2; margin-block: -12px; padding-block: 12px; background: var(--popover); display: flex; align-items: center; gap: 8px; }
header h2 { margin-right: auto; }
.unreadable { display: flex; flex-wrap: wrap; align-items: center; justify-content: space-between; gap: 6px; color: var(--rose); }
.name { overflow-wrap: anywhere; white-space: pre-wrap; }
.actions { display: flex; gap: 6px; width: 100%; }
.actions button { flex: auto; }
.actions [aria-pressed=true] { color: var(--mint); box-shadow: inset 0 0 0 1px var(--mint); }
.thumbnail { display: block; width: 36px; height: 36px; }
line { stroke: var(--gold); stroke-width: 2px; stroke-linecap: round; vector-effect: non-scaling-stroke; }
circle { fill: var(--mint); }
button { scroll-margin-top: 64px; }
