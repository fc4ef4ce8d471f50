type Barber = ann | bo | cy

// Works in cents, a barber at a time. Ann is the regular barber, so she pays last.
fn plain_rent(terms: Terms, days: [(Barber, u16)], wanted: Barber) -> Int {
  var room = terms.ceiling.units, billed = List<Barber>()
  for barber in days.map(day => day.0).filter(it => it is not :ann) + [Barber.ann] {
    if billed.has(barber) { continue }
    billed.push(barber)
    took = days.filter(day => day.0 == barber).sum(day => Int(day.1))
    owed = min(took * terms.percent / 100, room)
    if barber == wanted { return owed }
    room -= owed
  }

  0
}

test "the charges match a plain model" (
  percent: money.Percent,
  ceiling: u16,
  days: [(Barber, u16); 7],
) {
  terms = Terms { percent, ceiling: money.Money.units(ceiling) }
  sittings = days.map(((barber, cents)) => Sitting {
    barber_id: barber.name,
    takings: money.Money.units(cents),
  })

  found = charges(terms, "ann", sittings)
  for barber in Barber.all {
    theirs = found.filter(charge => charge.barber_id == barber.name)
    expect theirs.size <= 1
    expect theirs.sum(charge => charge.share.rent.units) == plain_rent(terms, days, barber)
  }
}
