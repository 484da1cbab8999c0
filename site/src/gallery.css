header, label { display: flex; align-items: center; justify-content: space-between; gap: 8px; }
header { margin-bottom: 8px; }
label { font-size: 12px; font-weight: 400; color: var(--soft); }
.gallery { display: grid; grid-template-columns: repeat(3, 1fr); gap: 5px; }
button { display: grid; justify-items: center; gap: 1px; padding: 6px 0 3px; border: 1px solid var(--line); border-radius: 8px; font-size: 12px; color: var(--soft); }
button:hover { border-color: var(--faint); color: var(--ink); }
button[aria-pressed=true] { border-color: var(--gold); color: var(--gold); background: #ffc46b14; }
svg { height: 24px; }
line { stroke: currentColor; stroke-width: 0.17; stroke-linecap: round; }
.caption { min-height: 2lh; margin: 8px 0 0; font-size: 13px; }
