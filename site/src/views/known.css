.known { background: color-mix(in srgb, var(--known) 20%, transparent); color: light-dark(#1c4c85, #b3d4fb) }
