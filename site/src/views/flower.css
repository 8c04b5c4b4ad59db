.flower { width: min(100%, max(22rem, 100svh - 10.5rem)) }
