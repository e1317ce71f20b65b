.known { background: light-dark(#dfebfa, #23384f); color: light-dark(#1c4c85, #b3d4fb) }
