.help { width: 38rem }
h2 { margin: 0 }
p { margin-block: 0.8rem }
strong { color: var(--gold) }
