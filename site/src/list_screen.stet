// The clerk's list: the kinds of certificate on offer, and the common uses for them.
import ../../src/account
import ../../src/kinds
import ../../src/uses
import ./kind_cards { KindCards }
import ./layout { Shell }
import ./use_table { UseTable }

view ListScreen() at "/list" in Shell {
  live is_clerk = await Server.account.is_clerk()
  live offered = await Server.kinds.list()
  live listed = await Server.uses.list()

  <title>"The list"</title>
  if not @is_clerk {
    <h1>"Only clerks can change the list."</h1>
    <p><a href="/plan">"Go to the order form"</a></p>
    return
  }
  <header>
    <hgroup>
      <h1>"The list"</h1>
      <p>"Couples choose from this. Changes here never alter an order that has been submitted."</p>
    </hgroup>
  </header>
  <KindCards offered={@offered}/>
  <UseTable listed={@listed} offered={@offered}/>
}
