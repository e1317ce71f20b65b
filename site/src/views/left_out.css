.left-out { display: flex; align-items: start; gap: 0.75rem; margin: 0 }
.losses { flex: 1; min-width: 0; overflow-wrap: anywhere }
p, ul, li { margin: 0 }

/* A wide page doesn't scroll, so a long list mustn't crowd out the results. */
@media (width > 60rem) {
  .losses { max-height: 7rem; overflow-y: auto }
}
