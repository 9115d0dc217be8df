// The order form. A couple ticks errands on one side, and sees the copies for them on the other.
import icons { Icon }
import locale
import router
import ../../share/bill
import ../../share/certificates { Kind }
import ../../share/copies { PlannedCopy }
import ../../share/savings
import ../../src/account
import ../../src/errands { OrderForm }
import ../../src/kinds
import ../../src/uses
import ./checklist { Checklist }
import ./layout { KindTag, Shell }
import ./nothing_to_order { NothingToOrder, is_covered }
import ./order_lines { OrderLines }
import ./own_copy_list { CheckOwnCopies, OwnCopyList }
import ./own_errand { OwnErrandButton }
import ./saving_tips { SavingTips }
import ./timeline { Timeline }
import ./wording

view PlanScreen() at "/plan" in Shell {
  live offered = await Server.kinds.list()
  live listed = await Server.uses.list()
  live sheet = await Server.errands.mine()
  live is_clerk = await Server.account.is_clerk()
  live tips = savings.find(copies.errands_of(@sheet.copies), @sheet.owned, @sheet.last_allowed)

  <title>"Plan your copies"</title>
  <header>
    <hgroup>
      <h1>"How many certificates do you need?"</h1>
      <p class="screen-only">
        "Tick your errands and date them. A copy that comes back can go out again, so you may need fewer than you think."
      </p>
    </hgroup>
  </header>
  <div class="planner" class.covered={is_covered(@sheet)}>
    <section class="stack questions">
      <h2>"Your errands"</h2>
      <div class="stack ticking">
        <Checklist listed={@listed} sheet={@sheet}/>
        if not @sheet.copies.is_empty() {
          <RunningTotal planned={@sheet.copies} has_tip={not @tips.is_empty()}/>
        }
      </div>
      if not @offered.is_empty() { <OwnErrandButton offered={@offered}/> }
      <div class="stack in-hand">
        <OwnCopyList sheet={@sheet} offered={@offered} is_clerk={@is_clerk}/>
      </div>
    </section>
    <section class="stack answer" id="copies">
      <h2>"Your copies"</h2>
      if @sheet.copies.is_empty() {
        <BeforeAnyCopies offered={@offered}/>
      } else {
        <CheckOwnCopies planned={@sheet.copies}/>
        <Timeline planned={@sheet.copies} near={@sheet.today}/>
        <div class="stack checkout">
          <SavingTips tips={@tips} sheet={@sheet}/>
          <OrderLines planned={@sheet.copies}/>
          if is_covered(@sheet) { <NothingToOrder/> } else { <ReviewButton sheet={@sheet}/> }
        </div>
      }
    </section>
  </div>
}

view RunningTotal(planned: List<PlannedCopy>, has_tip: Bool) {
  <a class="button primary running-total" href="#copies">
    <span>
      "See your {wording.copies(planned.size)} · {wording.money(bill.total(planned))}"
      if has_tip { <small>"A tip could save you a copy"</small> }
    </span>
    <Icon name={icons.arrow_down}/>
  </a>
}

view BeforeAnyCopies(offered: List<Kind>) {
  <div class="empty placeholder">
    <Icon name={icons.chart_gantt}/>
    <p>"Tick an errand and give it a date, and we'll draw which copy goes where."</p>
  </div>
  if not offered.is_empty() { <h3>"The kinds on offer"</h3> }
  <ul class="list">
    for kind in offered {
      <li>
        <div><KindTag kind={kind}/><small>{kind.description}</small></div>
        "{wording.money(kind.fee)} a copy"
      </li>
    }
  </ul>
}

view ReviewButton(sheet: OrderForm) {
  live unfinished = sheet.rows.filter(row => row.problem is not none).map(row => row.name)

  <div class="row">
    if not @unfinished.is_empty() {
      <small class="warning" role="status">
        "Before you order, date or remove {locale.list(@unfinished)}."
      </small>
    }
    <button
      class="primary end"
      disabled={not @unfinished.is_empty()}
      on.click={router.push("/plan/review")}
    >
      "Review and order"
      <Icon name={icons.arrow_right}/>
    </button>
  </div>
}
