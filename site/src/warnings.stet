// Warns a couple of the copies that their order counts on, and that may not be there.
import locale
import time { Date }
import ../../share/order_number { reference }
import ../../src/causes { Cause }
import ../../src/cautions { Warning }
import ./wording

pub view Warnings(warnings: List<Warning>, today: Date) {
  for i, warning in warnings key i {
    errands = warning.errands.map(it => "{it.name} on {wording.short_date(it.date, today)}")
    <p class="alert warning doubt" role="status">
      "Don't count on copy {warning.position + 1} for {locale.list(errands)}, since {why(warning.cause, today)}."
    </p>
  }
}

fn why(cause: Cause, today: Date) -> Text {
  match cause {
    :withdrawn(id) => "it was to come from order {reference(id)}, which you've withdrawn"
    :turned_down(id) => "it was to come from order {reference(id)}, which was turned down"
    :removed => "you've removed it from your list"
    :late(until) => "you've said that it isn't free until {wording.short_date(until, today)}"
  }
}
