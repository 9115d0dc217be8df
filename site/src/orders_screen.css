.orders { display: grid; gap: 1rem; margin-bottom: 0; padding: 0; list-style: none; grid-template-columns: repeat(auto-fill, minmax(19rem, 1fr)) }
.orders li { position: relative; margin: 0; align-content: start }
.orders li:hover { border-color: var(--primary) }
.orders a { color: inherit; font: 650 1.2rem var(--font-heading); text-decoration: none }

/* The whole card is the link. */
.orders a::after { content: ""; position: absolute; inset: 0 }
