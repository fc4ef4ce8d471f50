// What the scenes share. Each starts on Monday, March 1, 2027, just after 09:00 UTC.
import calls { Seen }
import time { Date }
import server/scenarios { TestClient }
import ../share/money { Amount, Percent }
import ./shop

pub fn march(day: Int) -> Date { Date.of(2027, 3, day) else panic("that's a day in March") }

pub fn set_terms(owner: TestClient, percent: Percent, ceiling: Amount, week: Date) {
  seen = Seen.of(owner.send(Server.shop.overview()).plan)
  owner.send(Server.shop.set_terms(seen, percent, ceiling, week))
}
