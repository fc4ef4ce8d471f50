@import "stet/look";

/* The colors are a barber's pole's, with brass for whatever is a guest's. */
@palette { color: #1d3f72; gray: warm }

:root {
  --font-heading: "Iowan Old Style", "Palatino Linotype", Georgia, "Liberation Serif", serif;
  --font-size: 0.9375rem;
  --navy: #14284a;
  --cream: #fbf6ec;
  --red: #c8372d;
  --blue: #27549b;
  --brass: #d9a441;
  --stripes: repeating-linear-gradient(
    -55deg,
    var(--red) 0 0.5em, var(--cream) 0 1em, var(--blue) 0 1.5em, var(--cream) 0 2em
  );
}

h1 { font-size: 2rem }
h2 { font: 700 1.35rem / 1.25 var(--font-heading) }
.brand { font-family: var(--font-heading); font-size: 1.25rem }
main > header > hgroup { flex: 1 1 10rem }
form > label + small.muted { margin-top: 0 }
form.card { max-width: none }
.list > li { align-items: center; gap: 0.4rem 0.75rem }
.list small { white-space: normal }
dialog > h2 + form { margin-top: 1rem }

.pole {
  flex: none;
  width: 1.5em;
  height: 4em;
  border-block: 0.45em solid var(--brass);
  border-radius: 0.6em;
  background: var(--stripes);
  box-shadow: inset -0.3em 0 0.4em rgb(0 0 0 / 0.25);
  font-size: 0.45rem;
}

.badge.guest { margin-inline: 0.25rem; background: color-mix(in srgb, var(--brass) 30%, transparent); color: var(--foreground) }

.badge.closed { margin-inline: 0.25rem; font-family: var(--font-sans) }
#history td:nth-child(n + 3) { white-space: normal; overflow-wrap: anywhere }

/* Two fields side by side. */
.pair { display: grid; grid-template-columns: 1fr 1fr; gap: 1rem }

/* Lines of a bill, with the words on one side and the figures on the other. */
.sums { display: grid; grid-template-columns: 1fr; gap: 0.4rem; margin: 0 }
.sums > div { display: flex; flex-wrap: wrap; justify-content: space-between; gap: 0 1rem }
.sums dt { color: var(--muted-foreground); font-size: inherit; font-weight: inherit }
.sums dd { margin: 0; font-variant-numeric: tabular-nums; text-align: end }
.sums > :is(.subtotal, .total) { padding-top: 0.5rem; border-top: 1px dashed var(--input) }
.sums > .result { margin-bottom: 0.9rem; font-weight: 600 }
.sums > .total { font: 700 1.25rem var(--font-heading) }
.sums > :is(.result, .total) > dt { color: inherit }

.leaf {
  display: grid;
  flex: none;
  width: 2.9rem;
  overflow: hidden;
  border: 1px solid var(--border);
  border-radius: 0.45rem;
  background: var(--card);
  text-align: center;
}
.leaf > span { background: var(--navy); color: var(--cream); font-size: 0.7rem; text-transform: uppercase }
.leaf > b { font: 700 1.2rem / 1.45 var(--font-heading) }

.today .leaf > span { background: var(--red) }

/* A barber's week */
.till input { height: 3.25rem; font: 700 1.6rem var(--font-heading) }
.till button { width: 100%; height: 2.75rem }
.days > li > button { min-width: 4rem }
.took { font-weight: 600 }

/* Signing in */
.shop-front { display: grid; grid-template-columns: 1fr 1fr; min-height: 100dvh }
.shop-front > header {
  display: grid;
  place-content: center;
  justify-items: center;
  gap: 0.75rem;
  padding: 2rem;
  background: var(--navy);
  color: var(--cream);
  text-align: center;
}
.shop-front .pole { font-size: clamp(1.2rem, 3.5vw, 2.75rem) }
.shop-front > main { place-self: center; width: min(100%, 27rem); padding: 1.5rem }
.shop-front p { margin: 0 }
.shop-name { min-height: 1lh; font: 700 clamp(2rem, 4vw, 3rem) / 1.2 var(--font-heading) }
@media (width < 48rem) {
  .shop-front { grid-template: auto 1fr / 1fr }
}

.signed-out { visibility: hidden }
.sign-in-again { width: 26rem; border: 0; background: none; box-shadow: none }
.sign-in-again[open] { display: grid; gap: 1rem }
.sign-in-again > .row { order: -1 }
.sign-in-again::backdrop { background: var(--background) }
