.buttons { display: flex; gap: 6px; }
.buttons button { flex: auto; }
