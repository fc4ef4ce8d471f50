// Works out the rent for one chair in one week. Nothing here knows about people, dates or the
// store.
import json { Json }
import ../share/money { Amount, Money, Percent }

// The shop takes `percent` of a chair's takings, until it has had `ceiling` in a week.
pub data Terms { percent: Percent, ceiling: Amount }

pub Terms is Json

// What one barber took in one chair, over up to seven days.
pub type WeekTakings = Money where 0 <= it <= 7_000_000

// One barber's part of a chair's rent.
pub data Share {
  takings: WeekTakings,
  ceiling: Amount,  // The most that they can owe, after what the guests ahead of them owe.
  rent: Amount,
  left_to_take: Money,  // How much more they must take before the rest is theirs.
}

// What the brief asks of one barber's share. It's in cents, and calls none of the code below.
pub spec fn Share.is_at(self, percent: Percent) -> Bool {
  target = @takings.units + @left_to_take.units

  // The rent is the shop's percentage, rounded down, or the ceiling if that's lower. Taking
  // `left_to_take` more reaches the ceiling, and a cent less doesn't.
  @rent.units == min(@takings.units * percent / 100, @ceiling.units)
    and @left_to_take >= 0
    and (@left_to_take == 0) == (@rent == @ceiling)
    and target * percent >= @ceiling.units * 100
    and (@left_to_take == 0 or (target - 1) * percent < @ceiling.units * 100)
}

pub data ChairRent { guests: List<Share>, regular: Share }

// The guests pay first, in the order given, and the regular barber's ceiling is what they leave.
pub fn for_chair(terms: Terms, guests: [WeekTakings], regular: WeekTakings) -> ChairRent {
  spec from_guests = result.guests.sum(share => share.rent)

  // The shop never bills more than the ceiling. No bill is below zero, since it's an Amount.
  claim from_guests + result.regular.rent <= terms.ceiling

  // Lending costs neither side anything. The shop still gets its cut, up to the ceiling.
  claim result.regular.rent <= min(cut(terms.percent, regular), terms.ceiling)
  claim from_guests + result.regular.rent
    == min(guests.sum(it => cut(terms.percent, it)) + cut(terms.percent, regular), terms.ceiling)

  claim result.regular == share_of(terms.percent, regular, terms.ceiling - from_guests)
  claim result.guests.size == guests.size
  claim every i in 0..guests.size {
    result.guests[i] == share_of(terms.percent, guests[i], result.guests[i].ceiling)
      and result.guests[i].ceiling == terms.ceiling - result.guests[..i].sum(share => share.rent)
  }

  claim result.regular.is_at(terms.percent)
  claim every share in result.guests { share.is_at(terms.percent) }

  var shares = List<Share>(), ceiling = terms.ceiling
  for takings in guests {
    share = share_of(terms.percent, takings, ceiling)
    ceiling -= share.rent
    shares.push(share)
  }

  ChairRent { guests: shares, regular: share_of(terms.percent, regular, ceiling) }
}

pub proof fn guests_learn_nothing_of_the_lender(
  terms: Terms,
  guests: [WeekTakings],
  one: WeekTakings,
  other: WeekTakings,
) {
  claim for_chair(terms, guests, one).guests == for_chair(terms, guests, other).guests

  (first, second) = (for_chair(terms, guests, one).guests, for_chair(terms, guests, other).guests)
  prove every n in 0..=guests.size {
    first[..n].sum(it => it.rent) == second[..n].sum(it => it.rent)
  }
}

fn share_of(percent: Percent, takings: WeekTakings, ceiling: Amount) -> Share {
  claim result.takings == takings and result.ceiling == ceiling
  claim result.rent == min(cut(percent, takings), ceiling)
  claim result.is_at(percent)

  Share {
    takings,
    ceiling,
    rent: min(cut(percent, takings), ceiling),
    left_to_take: max(takings_to_reach(percent, ceiling) - takings, 0),
  }
}

// The shop's percentage of the takings. A fraction of a cent stays with the barber.
pub fn cut(percent: Percent, takings: WeekTakings) -> Money {
  claim result.units * 100 <= takings.units * percent < (result.units + 1) * 100

  Money.units(takings.units * percent / 100)
}

// The least that a barber can take for the shop's cut to reach `ceiling`.
fn takings_to_reach(percent: Percent, ceiling: Amount) -> Money {
  Money.units((ceiling.units * 100 + percent - 1) / percent)
}
