// One submitted order, for its couple or a clerk.
import locale
import time { Date }
import ../../src/account
import ../../src/order { Contents }
import ../../src/orders
import ./layout { Shell, StatusBadge }
import ./marking { NextStepButton, StepBackButton }
import ./order_lines { OrderLines }
import ./timeline { Timeline }

view OrderScreen(id: Text) at "/orders/{id}" in Shell {
  live details = await Server.orders.one(id)
  live is_clerk = await Server.account.is_clerk()
  live summary = @details.summary

  <title>"Order {@summary.reference}"</title>
  <header>
    <hgroup>
      <h1>{@summary.couple}</h1>
      <p>"Order {@summary.reference} " <StatusBadge status={@summary.progress.status}/></p>
    </hgroup>
    <div class="row">
      if @is_clerk {
        <StepBackButton progress={@summary.progress}/>
        <NextStepButton summary={@summary} class="primary"/>
      }
    </div>
  </header>
  <div class="beside">
    <Timeline planned={@details.contents.copies}/>
    <aside class="card stack">
      <OrderLines planned={@details.contents.copies}/>
      <Facts contents={@details.contents} first_needed={@summary.first_needed}/>
    </aside>
  </div>
}

view Facts(contents: Contents, first_needed: Date) {
  <dl class="facts">
    <dt>"First needed"</dt>
    <dd>{locale.date(first_needed)}</dd>
    <dt>"Wedding date"</dt>
    <dd>{locale.date(contents.marriage.wedding_date)}</dd>
    <dt>"Submitted"</dt>
    <dd>{locale.moment_date(contents.submitted_at)}</dd>
    if not contents.marriage.note.is_blank() {
      <dt>"Note"</dt>
      <dd>{contents.marriage.note}</dd>
    }
  </dl>
}
