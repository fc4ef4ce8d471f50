.bill-card {
  display: grid;
  gap: 1.1rem;
  padding: 1.5rem;
  border-radius: 0.9rem;
  background: var(--navy);
  color: var(--cream);
  print-color-adjust: exact;
}
.bill-card > *, .legend { max-width: none; margin: 0 }
h2 { color: inherit; font-size: 1.1rem }
.summary :global(a) { color: inherit }
dt, .summary { color: rgb(251 246 236 / 0.78) }

.headline { display: flex; flex-wrap: wrap; justify-content: space-between; gap: 0.75rem 1.5rem; margin: 0 }
.headline > div { display: block }
dd { margin: 0; font: 700 clamp(1.9rem, 4vw, 2.75rem) / 1.15 var(--font-heading); font-variant-numeric: lining-nums }
.reached .headline > div:last-child dd { color: #a5e3b8 }

.meter { display: grid; gap: 0.5rem }
.bar {
  display: flex;
  justify-content: space-between;
  height: 1.35rem;
  overflow: hidden;
  border-radius: 1rem;
  outline: 1px solid color-mix(in srgb, currentColor 25%, transparent);
  background: color-mix(in srgb, currentColor 8%, transparent);
}
.own { background: var(--stripes) }
.guests { background: var(--brass) }
@media (prefers-reduced-motion: no-preference) {
  .own, .guests { transition: width 0.6s }
}

.legend { display: flex; flex-wrap: wrap; justify-content: space-between; gap: 0 1rem; font-size: 0.85rem }
.by-guests::before {
  content: "";
  display: inline-block;
  width: 0.7em;
  height: 0.7em;
  margin-inline-end: 0.4em;
  border-radius: 50%;
  background: var(--brass);
}
