.vase { display: flex; flex-direction: column; gap: .75rem; margin: 0; padding: 1rem }
.vase h3 { font-size: 1.2rem; overflow-wrap: anywhere }
.vase hgroup p { font-size: .875rem }
.short { border-style: dashed; background: none; box-shadow: none }
.shortfall {
  color: var(--muted-foreground); text-align: center; text-wrap: balance; overflow-wrap: anywhere;
}

.stem-buttons { display: flex; flex-wrap: wrap; gap: .375rem; --bloom-size: 1.5rem }
.stem-buttons button { max-width: 100%; gap: .375rem; padding-inline: .375rem; font-weight: 400 }
.name { overflow: hidden; text-overflow: ellipsis; white-space: nowrap }

.stem-names { display: flex; flex-wrap: wrap; gap: .5rem 1rem; padding: 0 }
.stem-names li { display: flex; align-items: center; gap: .375rem; max-width: 100%; margin: 0 }
.last { margin-top: auto }
.enter { flex: 1 }
