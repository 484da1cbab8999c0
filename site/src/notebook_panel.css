.buttons { display: flex; gap: 6px; }
.buttons button { flex: auto; }
.problem { color: var(--rose); font-size: 13px; }
section .problem { margin: 6px 0 0; }
