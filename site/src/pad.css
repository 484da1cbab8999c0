.pad { display: grid; gap: 8px; }
header { display: flex; align-items: center; justify-content: space-between; }
p { margin: 0; font-size: 12px; }
.buttons { display: flex; gap: 6px; }
.buttons button { flex: 1; }

svg { justify-self: center; width: clamp(190px, 100dvh - 570px, 250px); border-radius: 50%; background: radial-gradient(#1a2240, #10162a); cursor: pointer; touch-action: none; }
.dot { fill: var(--faint); }
.parent { fill: var(--faint); opacity: 0.6; }
.root { fill: none; stroke: var(--ink); stroke-width: 0.04; pointer-events: none; }
line { stroke: var(--soft); stroke-opacity: 0.09; stroke-width: 0.16; stroke-linecap: round; }
line:hover { stroke-opacity: 0.45; }
line[aria-checked=true] { stroke: var(--gold); stroke-opacity: 1; }
.end { fill: var(--panel); stroke: var(--soft); stroke-width: 0.05; }
.end[aria-checked=true] { fill: #8ff0a4; stroke: #8ff0a440; stroke-width: 0.2; }
:is(line, .end):focus { outline: none; }
:is(line, .end):focus-visible { stroke: white; stroke-opacity: 1; }
