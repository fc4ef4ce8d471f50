// The forms for the shop's terms and its details.
import calls { Seen }
import editing { Draft }
import text_search
import time { Date }
import widgets/combobox { Combobox }
import widgets/toasts
import ../../share/money { Currency }
import ../../share/weeks
import ../../src/shop { Details, Overview }
import ./dates
import ./form_parts { Field }
import ./terms { describe_terms }

pub view TermsForm(overview: Overview) {
  live decision = calls.deciding_on(overview.plan)
  live currency = overview.details.currency
  live latest = overview.plan.next_week
  live this_week = overview.today.monday()

  // The dates under "Starting" move on at midnight on Sunday. The decision can't be left to notice,
  // since it takes whatever comes with another form's save for the owner's own change.
  var begun_in: Date? = none

  <form
    class="card"
    on.input={@begun_in = @begun_in else @this_week}
    on.submit={
      // allow(unchecked-edit): `begun_in` is kept from before any refresh.
      begun = Seen.of(@begun_in else @this_week)
      await Server.shop.set_terms(@decision.seen, begun, form) catch e {
        // They're being asked to check it, so they begin again. The page may still show last week.
        if e.code == "changed_elsewhere" {
          @begun_in = (await Server.shop.overview()).today.monday()
        }

        fail e
      }

      @begun_in = none
      form.reset()
      toasts.show("The terms have been saved.", kind: :success)
    }
  >
    <dl class="sums">
      <div><dt>"This week"</dt><dd>{describe_terms(overview.plan.this_week, @currency)}</dd></div>
      <div><dt>"From next week"</dt><dd>{describe_terms(@latest, @currency)}</dd></div>
    </dl>
    <div class="pair">
      <Field
        label="Shop's cut (%)"
        name="percent"
        inputmode="numeric"
        value={@latest?.percent}
        required
      />
      <Field
        label="Weekly ceiling ({@currency.symbol})"
        name="ceiling"
        inputmode="decimal"
        value={@latest?.ceiling}
        required
      />
    </div>
    <StartField
      key={@this_week}
      today={overview.today}
      is_urgent={overview.plan.this_week is none}
      on.choose={}
    />
    <small class="muted">
      "Terms that start this week also cover the days already worked, so once there are takings they can only come down."
    </small>
    <button class="primary">"Save terms"</button>
  </form>
}

// Asks which week a change starts in. It suggests next week, unless the change `is_urgent`.
pub view StartField(today: Date, is_urgent: Bool, on.choose: Date) {
  live this_week = today.monday()
  live next_week = weeks.next(@this_week)

  <div>
    <label>
      "Starting"
      <select
        name="week"
        value={if is_urgent { @this_week } else { @next_week }}
        on.change={on.choose(value)}
      >
        <option value={@this_week}>"This week, from {dates.short(@this_week)}"</option>
        <option value={@next_week}>"Next week, from {dates.short(@next_week)}"</option>
      </select>
    </label>
  </div>
}

pub view DetailsForm(details: Details, time_zones: List<Text>) {
  var draft = Draft.of(details)
  live typed_zone = @draft.time_zone.text()
  live matches =
    time_zones.filter(zone => text_search.contains(zone, @typed_zone.replace(" ", "_")))

  <form
    class="card"
    edits={edit @draft}
    key="details"
    on.submit={
      await Server.shop.set_details(form)
      toasts.show("The shop's details have been saved.", kind: :success)
    }
  >
    <Field label="Shop's name" value={edit @draft.name} required/>
    <label>
      "Currency"
      <select value={edit @draft.currency}>
        for currency in Currency.all { <option value={currency.name}>{currency.label}</option> }
      </select>
    </label>
    <label>
      "Time zone"
      <Combobox
        text={@typed_zone}
        options={@matches[..min(@matches.size, 20)]}
        form-part={edit @draft.time_zone}
        on.input={@draft.time_zone.set(value)}
        on.pick={@draft.time_zone.set(value)}
      >
        view row(zone) { {zone} }
      </Combobox>
    </label>
    <small class="muted">"Type the nearest large city. Each day ends at midnight there."</small>
    <button>"Save details"</button>
  </form>
}
