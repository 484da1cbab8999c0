.counts { display: flex; flex: none; }
button { height: 24px; min-height: 0; padding: 0 8px; font-size: 12px; color: var(--soft); }
