// Turns the days that were worked in a chair into what each of its barbers is charged for the week.
import ../share/money { Amount, Money }
import ./rent { Share, Terms, WeekTakings }

// One barber's day in the chair.
pub data Sitting { barber_id: Text, takings: Amount }

pub data Charge { barber_id: Text, share: Share }

// The sittings are in order of date. The regular barber's charge comes first, and then the guests'.
pub fn charges(terms: Terms, regular_id: Str, sittings: [Sitting]) -> List<Charge> {
  claim result.sum(charge => charge.share.rent) <= terms.ceiling
  claim result.size >= 1 and result[0].barber_id == regular_id
  claim result[0].share.ceiling == terms.ceiling - result[1..].sum(charge => charge.share.rent)
  claim every i in 1..result.size {
    result[i].share.ceiling == terms.ceiling - result[1..i].sum(charge => charge.share.rent)
  }

  // Each charge is for its own barber's takings, on these terms.
  claim every charge in result { charge.share.takings == taken_by(charge.barber_id, sittings) }
  claim every charge in result { charge.share.is_at(terms.percent) }
  claim every charge in result { charge.share.ceiling <= terms.ceiling }

  // Everyone who sat in the chair is charged, and only once.
  claim every sitting in sittings {
    any charge in result { charge.barber_id == sitting.barber_id }
  }

  claim every i in 0..result.size {
    every j in 0..i { result[i].barber_id != result[j].barber_id }
  }

  guest_ids = guests_in_order(regular_id, sittings)
  guests_takings = guest_ids.map(id => takings_of(id, sittings))
  chair = rent.for_chair(terms, guests_takings, takings_of(regular_id, sittings))

  var all: List<Charge> = [Charge { barber_id: regular_id, share: chair.regular }]
  for i, share in chair.guests { all.push(Charge { barber_id: guest_ids[i], share }) }
  prove every i, id in guest_ids { all[i + 1].barber_id == id }
  all
}

pub spec fn taken_by(barber_id: Str, sittings: [Sitting]) -> Money {
  sittings.sum(it => if it.barber_id == barber_id { it.takings } else { 0 })
}

fn guests_in_order(regular_id: Str, sittings: [Sitting]) -> List<Text> {
  claim not result.has(regular_id)
  claim every sitting in sittings {
    sitting.barber_id == regular_id or result.has(sitting.barber_id)
  }

  claim every i in 0..result.size {
    every j in 0..i { result[i] != result[j] }
  }

  var ids = List<Text>()
  for Sitting { barber_id, .. } in sittings {
    if barber_id != regular_id and not ids.has(barber_id) { ids.push(barber_id) }
  }

  ids
}

fn takings_of(barber_id: Str, sittings: [Sitting]) -> WeekTakings {
  sittings.filter(it => it.barber_id == barber_id).sum(it => it.takings)
}
