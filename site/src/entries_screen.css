.class-entries { display: grid; gap: .5rem; padding: 1rem; break-inside: avoid }
.class-entries hgroup { min-width: 0; overflow-wrap: anywhere }
li { flex-wrap: wrap }
.who { display: grid; flex: 0 0 12rem; overflow-wrap: anywhere }
.exhibits { display: flex; flex: 1 1 14rem; flex-wrap: wrap; gap: .25rem 1rem; --bloom-size: 1.75rem }
.exhibit { display: flex; align-items: center; gap: .375rem }

@media print {
  .screen-only { display: none }
}
