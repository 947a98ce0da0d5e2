.class-entries { display: grid; gap: .5rem; padding: 1rem; break-inside: avoid }
.class-entries hgroup { flex: 1 1 18rem; min-width: 0; overflow-wrap: anywhere }
.list { margin: 0; border-top: 1px solid var(--border) }
li { flex-wrap: wrap; row-gap: .25rem }
li:last-child { padding-bottom: 0 }
li p { margin: 0 }
.who { display: grid; flex: 0 0 12rem; overflow-wrap: anywhere }
.exhibits { display: flex; flex: 1 1 14rem; flex-wrap: wrap; gap: .25rem 1rem; --bloom-size: 1.75rem }
.exhibit { display: flex; align-items: center; gap: .375rem }

@media print {
  .screen-only { display: none }
}
