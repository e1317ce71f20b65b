.left-out { display: flex; align-items: start; gap: 0.75rem; margin: 0 }
.losses { flex: 1; min-width: 0; max-height: 7rem; overflow-y: auto; overflow-wrap: anywhere }
p, ul, li { margin: 0 }
