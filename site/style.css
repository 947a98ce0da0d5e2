@import "stet/look";

@palette { color: #a3214f; gray: warm }

:root {
  --font-heading: "Iowan Old Style", "Palatino Linotype", Palatino, Georgia, "Liberation Serif", serif;
  --font-size: 15px;
  --radius: 10px;
}

h2, h3 { font-family: var(--font-heading) }
h2 { font-size: 1.3rem }
main.flow section { border-top: 1px solid var(--border) }
main.flow > header { scroll-margin-top: 8rem }
nav .badge { background: var(--primary); color: var(--primary-foreground) }
.breadcrumb { margin-bottom: .375rem; font-size: .875rem }
.empty { gap: .75rem }
.single-form { max-width: 30rem }
.person { flex-basis: 20rem }
.class-actions { justify-content: end; flex-wrap: nowrap }

/* The figures stay in one row on a phone. */
.stats { display: grid; grid-auto-flow: column; grid-template-columns: none; grid-auto-columns: 1fr; column-gap: 1rem }
.stats dt, .stats dd { white-space: nowrap }

/* A stem's number, drawn like the paper tag that it's written on. */
.tag {
  flex: none;
  min-width: 2.1rem;
  padding: .1rem .4rem;
  border: 1px solid #cdb98d;
  border-radius: .25rem .7rem .7rem .25rem;
  background: #f8efd8;
  color: #4a3a16;
  font-weight: 700;
  font-variant-numeric: tabular-nums;
  text-align: center;
}

/* A class's place in a grower's ranking. */
.rank {
  flex: none;
  min-width: 2.5rem;
  padding: .2rem .4rem;
  border-radius: 1rem;
  background: var(--primary);
  color: var(--primary-foreground);
  font-size: .8rem;
  font-weight: 700;
  text-align: center;
}

.stages, .qualities { display: flex; flex-wrap: nowrap }
.stages button, .qualities button { flex: auto; padding-inline: .4rem; white-space: nowrap }

.sign-in { width: 100%; max-width: 24rem; margin-inline: auto }
.signed-out { visibility: hidden }
.sign-in-again { width: 26rem; border: 0; background: none; box-shadow: none }
.sign-in-again[open] { display: grid; gap: 1rem }
.sign-in-again > .row { order: -1 }
.sign-in-again::backdrop { background: var(--background) }
fieldset[name=code] { display: contents }
