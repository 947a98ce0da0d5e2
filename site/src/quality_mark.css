.quality {
  display: inline-flex;
  flex: none;
  align-items: center;
  gap: .2rem;
  padding: .05rem .45rem .05rem .3rem;
  border: 1px solid;
  border-radius: 1rem;
  font-size: .8rem;
  font-weight: 600;
  white-space: nowrap;
}

.outstanding { border-color: #b98a12; background: #fbe08a; color: #4a3503 }
.fair { border-style: dashed; color: var(--foreground) }
