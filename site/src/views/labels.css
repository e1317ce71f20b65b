.untested { background: light-dark(#ece4fa, #392d52); color: light-dark(#56349b, #d3bfff) }
.known { background: color-mix(in srgb, var(--known) 20%, transparent); color: light-dark(#1c4c85, #b3d4fb) }
.only-if { display: flex; align-items: center; gap: 0.3rem; margin: 0; color: var(--wanted-text); font-size: 0.75rem }
