section { outline: none }
li { display: flex; justify-content: space-between; align-items: center; padding-block: 0.25rem }
strong { font-variant-numeric: tabular-nums }
em { color: #ff9aa5 }
small { display: block; line-height: 1.2 }
p, small { color: var(--soft) }
