.ranked-row { display: flex; flex: 1; align-items: center; gap: .75rem; min-width: 0 }
.class-text { display: grid; flex: 1; min-width: 0; overflow-wrap: anywhere }
