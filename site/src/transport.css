.transport { display: flex; align-items: center; gap: 4px; }
input { width: 90px; margin-inline: 6px; }
