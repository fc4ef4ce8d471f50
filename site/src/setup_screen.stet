// Where the owner sets the terms, the chairs and the shop's details.
import ../../src/chairs
import ../../src/people
import ../../src/shop
import ./layout { Shell }
import ./setup_chairs { ChairList }
import ./setup_forms { DetailsForm, TermsForm }

view SetupScreen() at "/setup" in Shell {
  live time_zones = await Server.shop.time_zones()
  live overview = await Server.shop.overview()
  live plans = await Server.chairs.list()
  live everyone = await Server.people.list()

  <title>"Setup"</title>
  <header><h1>"Setup"</h1></header>
  <div class="columns">
    <section>
      <h2>"Rent"</h2>
      <TermsForm overview={@overview}/>
    </section>
    <section>
      <h2>"Shop"</h2>
      <DetailsForm details={@overview.details} time_zones={@time_zones}/>
    </section>
  </div>
  <section>
    <h2>"Chairs"</h2>
    <ChairList plans={@plans} everyone={@everyone} today={@overview.today}/>
  </section>
}
