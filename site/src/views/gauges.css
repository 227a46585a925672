li {
  display: grid;
  grid-template-columns: 3.2rem 1fr 5.4rem;
  align-items: center;
  gap: 0.4rem;
  line-height: 1.7;
}

.name { text-transform: capitalize; font-weight: 600 }
.reading { color: var(--soft); text-align: end; font-variant-numeric: tabular-nums }

/* A gauge is a flat tube that swells as far as its air reaches. */
.tube { background: linear-gradient(#ffffff2b 0 0) center / 100% 2px no-repeat }

.tube span {
  display: block;
  height: 0.7rem;
  border-radius: 0.35rem;
  background: repeating-linear-gradient(115deg, transparent 0 8px, #ffffffb0 8px 11px) currentcolor;
}
