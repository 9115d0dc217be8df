// Tells a couple where their order stands, and offers what they can do about it.
import calls
import locale
import router
import widgets/dialog
import ../../src/orders { Details }
import ./marking
import ./wording

pub view OrderNews(details: Details) {
  live summary = details.summary
  live since = locale.moment_date(details.status_since)
  live decision = calls.deciding_on(@summary.progress)

  fn withdraw() {
    detail = "The office won't prepare it. You can then put its errands back on your form."
    question = "Withdraw this order?"
    if await dialog.confirm(
      question,
      detail: detail,
      accept: "Withdraw",
      decline: "Keep it",
      is_destructive: true,
    ) {
      await Server.orders.withdraw(@decision.seen)
    }
  }

  fn plan_again() {
    await Server.orders.plan_again(@summary.id)
    router.push("/plan")
  }

  <div class="news" class.ready={@summary.progress.status == :ready} role="status">
    match @summary.progress.status {
      :waiting => {
        <p>
          "The office has your order. "
          if marking.waits_for_wedding(@summary, details.today) {
            "Your copies can't be made before your wedding on {locale.date(@summary.wedding_date)}. "
          }
          "We'll email you when it's ready."
        </p>
        <button on.click={await withdraw()}>"Withdraw the order"</button>
      }
      :ready => <p>
        "Your order is ready. Ask for {@summary.reference} at the counter, where you'll pay {wording.money(@summary.total)}."
      </p>
      :collected => <p>
        "You collected this on {@since}. Print this page to keep with your copies."
      </p>
      :withdrawn => {
        <p>"You withdrew this order on {@since}."</p>
        <button on.click={await Server.orders.restore(@decision.seen)}>"Restore the order"</button>
      }
      :turned_down => <p>"The office won't prepare this order, and there's nothing to pay."</p>
    }
    if @summary.progress.status is :withdrawn | :turned_down {
      <button class="primary" on.click={await plan_again()}>
        "Put its errands back on the form"
      </button>
    }
  </div>
}
