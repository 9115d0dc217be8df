// The order form. A couple ticks errands on one side, and sees the copies for them on the other.
import icons { Icon }
import locale
import router
import ../../src/errands { OrderForm }
import ../../src/kinds
import ../../src/uses
import ./checklist { Checklist }
import ./layout { Shell }
import ./order_lines { OrderLines }
import ./own_errand { OwnErrandButton }
import ./saving_tips { SavingTips }
import ./timeline { Timeline }

view PlanScreen() at "/plan" in Shell {
  live offered = await Server.kinds.list()
  live listed = await Server.uses.list()
  live sheet = await Server.errands.mine()

  <title>"Plan your copies"</title>
  <header>
    <hgroup>
      <h1>"How many certificates do you need?"</h1>
      <p>
        "Tick your errands and date them. A copy that comes back can go out again, so you may need fewer than you think."
      </p>
    </hgroup>
  </header>
  <div class="planner">
    <section class="stack">
      <h2>"Your errands"</h2>
      <Checklist listed={@listed} sheet={@sheet}/>
      if not @offered.is_empty() { <OwnErrandButton offered={@offered}/> }
    </section>
    <section class="stack answer">
      <h2>"Your copies"</h2>
      if @sheet.copies.is_empty() {
        <p class="empty">"Tick an errand and give it a date, and its copy appears here."</p>
      } else {
        <Timeline planned={@sheet.copies}/>
        <SavingTips sheet={@sheet}/>
        <div class="stack checkout">
          <OrderLines planned={@sheet.copies}/>
          <ReviewButton sheet={@sheet}/>
        </div>
      }
    </section>
  </div>
}

view ReviewButton(sheet: OrderForm) {
  live unfinished = sheet.rows.filter(row => row.problem is not none).map(row => row.name)

  <div class="row">
    if not @unfinished.is_empty() {
      <small class="warning" role="status">
        "Before you order, see to {locale.list(@unfinished)}."
      </small>
    }
    <button
      class="primary end"
      disabled={not @unfinished.is_empty()}
      on.click={router.push("/plan/review")}
    >
      "Review and order"
      <Icon name={icons.arrow_right}/>
    </button>
  </div>
}
