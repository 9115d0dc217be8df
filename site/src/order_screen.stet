// One submitted order, for its couple or a clerk.
import icons { Icon }
import locale
import ../../src/account
import ../../src/orders { Details }
import ./layout { Shell, StatusBadge }
import ./marking { NextStepButton, StepBackButton }
import ./order_lines { OrderLines }
import ./order_news { OrderNews }
import ./timeline { Timeline }

view OrderScreen(id: Text) at "/orders/{id}" in Shell {
  live details = await Server.orders.one(id)
  live is_clerk = await Server.account.is_clerk()
  live summary = @details.summary

  <title>"Order {@summary.reference}"</title>
  <header>
    <hgroup>
      <h1>{@summary.couple}</h1>
      <p>"Order {@summary.reference} " <StatusBadge status={@summary.progress.status}/></p>
    </hgroup>
    <div class="row actions">
      <button class="ghost" on.click={Window.print()}><Icon name={icons.printer}/>"Print"</button>
      if @is_clerk {
        <StepBackButton progress={@summary.progress}/>
        <NextStepButton summary={@summary} class="primary"/>
      }
    </div>
  </header>
  if @details.is_own { <OrderNews details={@details}/> }
  <div class="beside">
    <Timeline planned={@details.copies}/>
    <aside class="card stack">
      <OrderLines planned={@details.copies}/>
      <Facts details={@details}/>
    </aside>
  </div>
}

view Facts(details: Details) {
  <dl class="facts">
    <dt>"First needed"</dt>
    <dd>{locale.date(details.summary.first_needed)}</dd>
    <dt>"Wedding date"</dt>
    <dd>{locale.date(details.marriage.wedding_date)}</dd>
    <dt>"Submitted"</dt>
    <dd>{locale.moment_date(details.submitted_at)}</dd>
    if not details.marriage.note.is_blank() {
      <dt>"Note"</dt>
      <dd>{details.marriage.note}</dd>
    }
  </dl>
}
