/* Only the list scrolls, in whatever room the heading, the status line and the buttons leave. */
.chooser[open] { display: flex; flex-direction: column }
.chooser form { display: flex; flex-direction: column; min-height: 0 }
.choices { display: grid; min-height: 2.5rem; overflow-y: auto; --bloom-size: 1.75rem }
.choices label { display: flex; align-items: center; gap: .625rem; padding: .375rem .25rem }
.choices input { margin-block: 0 }
.described { display: flex; flex-wrap: wrap; align-items: center; gap: .125rem .5rem; overflow-wrap: anywhere }
