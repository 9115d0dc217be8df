.order-lines { display: grid; gap: .4rem; margin: 0; padding: 0; list-style: none; font-variant-numeric: tabular-nums }
.order-lines li { display: flex; align-items: baseline; gap: .5rem }
.count { flex: none; font-weight: 600 }
.amount { flex: none; margin-inline-start: auto }
.total { padding-top: .5rem; border-top: 1px solid var(--border); font-size: 1.1rem; font-weight: 650 }
