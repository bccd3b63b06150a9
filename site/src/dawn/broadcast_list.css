.key { display: flex; flex-wrap: wrap; gap: 2px 14px; font-size: 0.88rem }
small { grid-column: 2; color: var(--dim) }
