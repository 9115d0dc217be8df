.planner { display: grid; gap: 2rem 2.5rem; align-items: start; grid-template-columns: minmax(0, 1fr) }
.planner > section { margin: 0 }

@media (min-width: 60rem) {
  .planner { grid-template-columns: 24rem minmax(0, 1fr) }
}
