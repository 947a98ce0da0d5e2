.shows {
  display: grid;
  grid-template-columns: repeat(auto-fill, minmax(min(100%, 22rem), 1fr));
  gap: 1rem;
  padding: 0;
  list-style: none;
}

.show { position: relative; display: flex; align-items: start; gap: 1rem; margin: 0 }
.show:has(a:hover) { border-color: var(--primary) }
.about { flex: 1; min-width: 0; overflow-wrap: anywhere }
.about p { margin: .125rem 0 0 }
h3 { font-size: 1.25rem }
h3 a { color: inherit; text-decoration: none }

/* The link covers the whole card, and the button stays above it. */
h3 a::after { content: ""; position: absolute; inset: 0 }
button { position: relative }

.day {
  display: grid;
  width: 3.75rem;
  padding-block: .5rem;
  border-radius: var(--radius);
  background: var(--primary);
  color: var(--primary-foreground);
  font: 600 1.6rem/1.1 var(--font-heading);
  text-align: center;
}

.day small { color: inherit; font: 600 .75rem var(--font-sans); text-transform: uppercase }
.earlier .day { background: var(--muted); color: var(--muted-foreground) }
