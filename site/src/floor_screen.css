.stations { display: grid; grid-template-columns: repeat(auto-fill, minmax(min(100%, 28rem), 1fr)); gap: 1.25rem }
.station { align-content: start }
.station > *, .station > :global(.meter) { margin: 0 }
.station > .empty { padding-block: 1rem }
.station > :global(button) { align-self: start; justify-self: start }
.settle { justify-content: end }
@media (width < 30rem) {
  .settle { flex-direction: column; align-items: end; gap: 0.3rem }
}
h3 { font: 700 1.25rem var(--font-heading) }

.slots { display: grid; grid-template-columns: repeat(7, minmax(0, 1fr)); gap: 0.25rem; padding: 0; list-style: none }
.slots > li { display: grid; margin: 0; border: 1px solid transparent; border-radius: 0.4rem; background: var(--muted) }
.slots > li > :is(button, div) {
  display: grid;
  grid-template-columns: minmax(0, 1fr);
  align-content: start;
  gap: 0;
  padding-block: 0.35rem;
  border-radius: inherit;
  font-size: clamp(0.7rem, 2.5vw, 0.85rem);
  text-align: center;
}
.slots button > b { text-decoration: underline dotted; text-underline-offset: 0.25em }
.slots > li > button:hover { background: color-mix(in srgb, currentColor 8%, transparent) }
.slots > .lent { border: 1px dashed var(--brass); background: none }
.slots > .taken { border-style: solid; background: color-mix(in srgb, var(--brass) 22%, transparent) }
.slots small { overflow: hidden; color: var(--muted-foreground); font-size: 0.85em; text-overflow: ellipsis }

.first-steps ol { display: grid; gap: 0.6rem; padding-inline-start: 1.25rem; list-style: decimal }
