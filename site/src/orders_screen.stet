// A couple's own orders.
import locale
import time { Date }
import ../../src/orders { Summary }
import ./layout { Shell, StatusBadge }
import ./wording

view OrdersScreen() at "/orders" in Shell {
  live mine = await Server.orders.mine()
  live today = await Server.orders.office_today()

  <title>"Your orders"</title>
  <h1>"Your orders"</h1>
  if @mine.is_empty() {
    <div class="empty">
      <p>"You haven't ordered any certificates yet."</p>
      <a class="button primary" href="/plan">"Work out how many you need"</a>
    </div>
  }
  <ul class="orders">
    for summary in @mine { <OrderCard summary={summary} today={@today}/> }
  </ul>
}

view OrderCard(summary: Summary, today: Date) {
  <li class="card stack">
    <div class="row">
      <a href="/orders/{summary.id}">"Order {summary.reference}"</a>
      <span class="end"><StatusBadge summary={summary} today={today}/></span>
    </div>
    <div class="titled">
      <strong>"{wording.lines(summary.lines)} · {wording.money(summary.total)}"</strong>
      <small>"First needed {locale.date(summary.first_needed)}"</small>
    </div>
  </li>
}
