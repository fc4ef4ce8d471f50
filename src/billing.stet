// Turns the days that were worked in a chair into what each of its barbers is charged for the week.
import ../share/money { Amount }
import ./rent { Share, Terms, WeekTakings }

// One barber's day in the chair.
pub data Sitting { barber_id: Text, takings: Amount }

pub data Charge { barber_id: Text, share: Share }

// The sittings are in order of date. The regular barber's charge comes first, and then the guests'.
pub fn charges(terms: Terms, regular_id: Str, sittings: [Sitting]) -> List<Charge> {
  claim result.sum(charge => charge.share.rent) <= terms.ceiling
  claim result.size >= 1 and result[0].barber_id == regular_id
  claim result[0].share.ceiling == terms.ceiling - result[1..].sum(charge => charge.share.rent)

  guest_ids = guests_in_order(regular_id, sittings)
  guests_takings = guest_ids.map(id => takings_of(id, sittings))
  chair = rent.for_chair(terms, guests_takings, takings_of(regular_id, sittings))

  var all: List<Charge> = [Charge { barber_id: regular_id, share: chair.regular }]
  for i, share in chair.guests { all.push(Charge { barber_id: guest_ids[i], share }) }
  all
}

fn guests_in_order(regular_id: Str, sittings: [Sitting]) -> List<Text> {
  var ids = List<Text>()
  for Sitting { barber_id, .. } in sittings {
    if barber_id != regular_id and not ids.has(barber_id) { ids.push(barber_id) }
  }

  ids
}

fn takings_of(barber_id: Str, sittings: [Sitting]) -> WeekTakings {
  sittings.filter(it => it.barber_id == barber_id).sum(it => it.takings)
}
