.bloom-icon { flex: none; width: var(--bloom-size, 2.25rem); height: var(--bloom-size, 2.25rem) }

.red { --petal: #dc2f3d }
.crimson { --petal: #9c1740 }
.pink { --petal: #f08bb0 }
.apricot { --petal: #f7a262 }
.yellow { --petal: #f5d254 }
.white { --petal: #f7f1e4 }
.mauve { --petal: #b48ccd }

.bloom {
  fill: var(--petal);
  stroke: color-mix(in oklab, var(--petal) 62%, #3d0d1a);
  stroke-width: .8;
  stroke-linejoin: round;
}

.lit { fill: color-mix(in oklab, var(--petal) 78%, white) }
.shaded { fill: color-mix(in oklab, var(--petal) 78%, #4d1020) }
.sepal { fill: #5a8c4e; stroke: #3c6635 }
.stamens { fill: #f3bf3b; stroke: #a9741a; stroke-width: 2; stroke-dasharray: 1 1.4 }
.blown { fill: color-mix(in oklab, var(--petal) 55%, #b3a18a) }
.blown .stamens { fill: #7b5a32; stroke: #4b351b }
