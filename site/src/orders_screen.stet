// A couple's own orders.
import locale
import ../../src/orders { Summary }
import ./layout { Shell, StatusBadge }
import ./wording

view OrdersScreen() at "/orders" in Shell {
  live mine = await Server.orders.mine()

  <title>"Your orders"</title>
  <h1>"Your orders"</h1>
  if @mine.is_empty() {
    <div class="empty">
      <p>"You haven't ordered any certificates yet."</p>
      <a class="button primary" href="/plan">"Work out how many you need"</a>
    </div>
  }
  <ul class="list">
    for summary in @mine { <OrderRow summary={summary}/> }
  </ul>
}

view OrderRow(summary: Summary) {
  <li>
    <div>
      <a href="/orders/{summary.id}">{wording.lines(summary.lines)}</a>
      <small>"Order {summary.reference} · first needed {locale.date(summary.first_needed)}"</small>
    </div>
    <span class="number">{wording.money(summary.total)}</span>
    <StatusBadge status={summary.progress.status}/>
  </li>
}
