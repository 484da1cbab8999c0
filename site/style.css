@import "stet/look";
@import "./layouts.css";

@palette { color: #ffc46b; gray: cool }

:root {
  --font-size: 14px;
  --font-heading: "Iowan Old Style", "Palatino Linotype", Palatino, Georgia, serif;
  --radius: 8px;
  --panel: #0c101d;
  --glass: #0c101de0;
  --line: #232b45;
  --faint: #4a567c;
  --soft: #9aa6c8;
  --ink: #f1ecdf;
  --gold: #ffc46b;
  --sky: #63d2ff;
  --rose: #ff8aa5;
  --mint: #8ff0a4;
}

/* The look's grays give way to the cloth's blue. */
.dark { --background: #0c101d; --card: #161d33; --popover: #161d33; --muted: #1b2340; --accent: #232c4d; --secondary: #1b2340; --border: #2a3352; }

body { margin: 0; color: var(--ink); background: var(--panel); }
.muted { color: var(--soft); }

main { color: var(--ink); background: var(--panel); }
aside { display: flex; flex-direction: column; gap: 14px; padding: 16px 18px; overflow-y: auto; }
aside header p { margin: 4px 0 0; font-size: 13px; }
aside > button { margin-top: auto; }
dialog { width: min(44rem, 100vw - 2rem); max-width: none; }
dialog:is(.naming, .confirm) { width: min(26rem, 100vw - 2rem); overflow-wrap: anywhere; }
dialog p { margin: 0; }
h1 { margin: 0; font: 21px/1.2 var(--font-heading); color: var(--gold); }
h2 { margin: 0; font: 16px/1.3 var(--font-heading); }
.controls { display: flex; flex-wrap: wrap; align-items: center; gap: 4px 12px; }

.stage { overflow: hidden; background: #080b16; }
canvas { position: absolute; inset: 0; width: 100%; height: 100%; touch-action: none; cursor: crosshair; outline-offset: -2px; }
.sight { display: none; position: absolute; top: 50%; left: 50%; width: 18px; height: 18px; translate: -50% -50%; border: 2px solid white; border-radius: 50%; box-shadow: 0 0 0 2px var(--panel); pointer-events: none; }
.sight span { position: absolute; top: 26px; left: 50%; translate: -50%; padding: 2px 8px; border-radius: 8px; background: var(--glass); font-size: 12px; white-space: nowrap; }
canvas:focus-visible + .sight { display: block; }
.toasts { --toasts-inset: 118px 12px auto auto; }
.no-gpu { pointer-events: none; position: absolute; inset: 45% 20% auto; text-align: center; }
