.drops { padding: .75rem 1rem }
h2 { margin: 0 0 .5rem; font-family: var(--font-heading); font-size: 1.15rem }
b { color: var(--fault) }
