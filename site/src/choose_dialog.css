.choices { display: grid; max-height: 50dvh; overflow-y: auto; --bloom-size: 1.75rem }
.choices label { display: flex; align-items: center; gap: .625rem; padding: .375rem .25rem }
.choices input { margin-block: 0 }
.described { display: flex; flex-wrap: wrap; align-items: center; gap: .125rem .5rem }
