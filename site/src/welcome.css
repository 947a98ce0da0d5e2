.welcome {
  display: grid;
  grid-template-columns: repeat(auto-fit, minmax(min(100%, 20rem), 1fr));
  align-content: center;
  align-items: center;
  gap: 2rem;
  max-width: 58rem;
  min-height: 100dvh;
  margin-inline: auto;
  padding: 1.25rem;
}

.pitch { display: grid; gap: .75rem; text-align: center; --drawing-height: clamp(9rem, 24vw, 18rem) }
.pitch > * { margin: 0 }
h1 { font-size: clamp(1.6rem, 4vw, 2.25rem) }
