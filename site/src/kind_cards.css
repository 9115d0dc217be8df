.kinds { display: grid; gap: 1rem; grid-template-columns: repeat(auto-fill, minmax(17rem, 1fr)) }
.kind { display: grid; grid-template-rows: auto 1fr auto; gap: .4rem }
.kind h3, .kind p { margin: 0; overflow-wrap: anywhere }
.kind footer { --gap: .25rem; margin-top: .4rem }
