.add-stems { display: grid; grid-template-columns: 1fr 9rem 9rem 7rem; max-width: none }
.add-stems > .colors, .add-stems > button { align-self: end }
.colors { display: flex; flex-wrap: wrap; gap: 2px; --bloom-size: 2rem }
.colors button { display: grid; padding: 2px; border: 2px solid transparent; border-radius: var(--radius) }
.colors [aria-pressed=true] { border-color: var(--primary); background: var(--muted) }

@media (width >= 60rem) {
  .add-stems > .colors { grid-column: 1 / -2 }
  .add-stems > button { margin-bottom: 3px }
}

@media (width < 60rem) {
  .add-stems { grid-template-columns: 1fr 1fr }
  .name, .colors, .add-stems > button { grid-column: 1 / -1 }
}
