.own-copies .row-buttons { flex: none }
.own-copies:not(:has(li)) { display: none }
