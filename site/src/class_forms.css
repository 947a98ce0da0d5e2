.number-and-rest { display: grid; grid-template-columns: 6rem 1fr; align-items: start; gap: 1rem }
