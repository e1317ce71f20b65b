.untested { background: light-dark(#ece4fa, #392d52); color: light-dark(#56349b, #d3bfff) }
