// The days that are on offer, and those that have been taken.
import calls
import locale
import time { Date }
import widgets/dialog
import widgets/toasts
import ../../src/lending { Listing, Note, OwnChairs }
import ../../src/shop
import ./dates
import ./form_parts { Field, NoteField }
import ./layout { Shell }

view LendingScreen() at "/lending" in Shell {
  live listings = await Server.lending.upcoming()
  live own_chairs = await Server.lending.own_chairs()
  live overview = await Server.shop.overview()
  live offered = @listings.filter(it => it.lent.guest is none)
  live taken = @listings.filter(it => it.lent.guest is not none)

  <title>"Lent days"</title>
  <header>
    <hgroup>
      <h1>"Lent days"</h1>
      <p>"A guest pays the usual cut, and it comes off the lender's ceiling."</p>
    </hgroup>
  </header>
  <div class="columns">
    <section class="wide">
      <h2>"On offer"</h2>
      if @offered.is_empty() { <p class="empty">"No chair is on offer just now."</p> }
      <ListingList id="offered" listings={@offered} today={@overview.today}/>
      if not @taken.is_empty() {
        <h2>"Taken"</h2>
        <ListingList id="taken" listings={@taken} today={@overview.today}/>
      }
    </section>
    if @own_chairs != OwnChairs {} {
      <section>
        <h2>"Taking a day off?"</h2>
        <OfferForm own_chairs={@own_chairs} today={@overview.today}/>
      </section>
    }
  </div>
}

view OfferForm(own_chairs: OwnChairs, today: Date) {
  fn offer(day: Date, note: Note) {
    own = if day.monday() == today.monday() { own_chairs.this_week } else { own_chairs.later }
    chair_id = own else fail calls.invalid("You have no chair that week.", field: "day")
    await Server.lending.offer(chair_id, day, note)
  }

  <form
    class="card"
    on.submit={
      await offer(form)
      form.reset()
    }
  >
    <Field label="Day" name="day" type="date" min={today} required/>
    <NoteField/>
    <button class="primary">"Offer my chair"</button>
  </form>
}

view ListingList(listings: List<Listing>, today: Date, ...ul) {
  <ul class="list" ...>
    for listing in listings key "{listing.lent.day} {listing.lent.chair_id}" {
      <ListingRow listing={listing} today={today}/>
    }
  </ul>
}

view ListingRow(listing: Listing, today: Date) {
  live lent = listing.lent
  live decision = calls.deciding_on(@lent)
  live subject = "{listing.chair} on {dates.long(@lent.day)}"

  action borrow() {
    skip if running

    // A later day gets a warning too, since midnight may have passed while the page was open.
    warning = if @lent.day <= today {
      "That's today, so you can't give it back. Only the owner can free it."
    } else {
      "Once the day has come, only the owner can free it."
    }

    detail = "{warning} Your rent for the day counts toward {@lent.lender.name}'s ceiling, and not toward any of your own. They'll see how much it is."
    question = "Take {@subject}?"
    if not await dialog.confirm(question, detail: detail, accept: "Take it") { return }
    await Server.lending.borrow(@lent.chair_id, @lent.day)
    toasts.show("The chair is yours for the day.", kind: :success)
  }

  action give_back() {
    skip if running

    question = "Put {@subject} back on offer?"
    if await dialog.confirm(question, accept: "Give it back") {
      await Server.lending.give_back(@decision.seen)
    }
  }

  <li tabindex="-1">
    <dates.Leaf day={@lent.day}/>
    <div>
      <strong>"{listing.chair} on {locale.date(@lent.day, :weekday)}"</strong>
      <small class="parties">
        "Lent by {@lent.lender.name}"
        if @lent.guest is some(guest) { " to {guest.name}" }
        if not listing.note.is_blank() { " · “{listing.note}”" }
      </small>
      if listing.must_ask_owner { <small>"To give this day back, ask the owner."</small> }
    </div>
    if listing.may_withdraw {
      <button
        class="ghost"
        aria-label="Withdraw {@subject}"
        on.click={await Server.lending.withdraw(@lent.chair_id, @lent.day)}
      >
        "Withdraw"
      </button>
    }
    if listing.may_give_back {
      <button class="ghost" aria-label="Give back {@subject}" on.click={give_back()}>
        "Give back"
      </button>
    }
    if listing.may_borrow {
      <button aria-label="Take {@subject}" on.click={borrow()}>"Take"</button>
    }
  </li>
}
