// The clerk's list: the kinds of certificate on offer.
import ./kind_cards { KindCards }
import ./layout { Shell }
import ../../src/kinds

view ListScreen() at "/list" in Shell {
  live offered = await Server.kinds.list()

  <title>"The list"</title>
  <header>
    <hgroup>
      <h1>"The list"</h1>
      <p>"Couples choose from this. Changes here never alter an order that has been submitted."</p>
    </hgroup>
  </header>
  <KindCards offered={@offered}/>
}
