.drawing { display: block; width: 100%; height: var(--drawing-height, 11rem) }
.stalk { fill: none; stroke: #4f7f45; stroke-width: 2.5; stroke-linecap: round }
.leaf { fill: #5f9353; stroke: #3c6635; stroke-width: .8 }
.pot { fill: light-dark(#27473a, #6f9a87) }
.outline, .vacant .stalk { fill: none; stroke: var(--muted-foreground); stroke-width: 1; stroke-dasharray: 3 4 }
.outline { fill: var(--background) }
.vacant .pot { opacity: .3 }
