// Where the owner sets the terms, the chairs and the shop's details.
import ../../src/shop
import ./layout { Shell }
import ./setup_forms { DetailsForm, TermsForm }

view SetupScreen() at "/setup" in Shell {
  live time_zones = await Server.shop.time_zones()
  live overview = await Server.shop.overview()

  <title>"Setup"</title>
  <header><h1>"Setup"</h1></header>
  <div class="columns">
    <section>
      <h2>"Rent"</h2>
      <TermsForm overview={@overview}/>
    </section>
    <section>
      <h2>"Shop"</h2>
      <DetailsForm details={@overview.details} time_zones={@time_zones}/>
    </section>
  </div>
}
