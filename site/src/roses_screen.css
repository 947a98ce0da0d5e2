.stems, .guide {
  display: grid;
  grid-template-columns: repeat(auto-fill, minmax(min(100%, 17rem), 1fr));
  gap: .75rem;
  padding: 0;
}

.stem { display: grid; gap: .5rem; margin: 0; padding: .75rem; --bloom-size: 2.75rem }
.stem > .row { flex-wrap: nowrap }
.guide { grid-template-columns: repeat(auto-fit, minmax(9rem, 1fr)); --bloom-size: 5rem }
.guide div, .guide dt { display: grid; align-content: start; justify-items: center; text-align: center }
.guide dt { color: var(--foreground); font-weight: 600 }

/* On a wide screen, a variety's name goes beside its stems. */
@media (width >= 60rem) {
  .variety { display: grid; grid-template-columns: 12rem 1fr; align-items: start; margin-top: 1.25rem }
  .variety h2 { flex-basis: 100% }
  .variety > .row { row-gap: 0 }
  .variety > .stems { margin: 0 }
}

.variety h2 { min-width: 0; overflow-wrap: anywhere }
