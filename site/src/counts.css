.counts { display: flex; flex: none; }
button { height: 24px; min-height: 0; padding: 0 8px; font-size: 12px; color: var(--soft); }

@media (max-width: 760px), (max-height: 560px) {
  .counts { flex-basis: 100%; justify-content: space-between; }
  button { height: 32px; }
}
