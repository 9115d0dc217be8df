// The last look at the copies, with the details that the clerk needs to find the record.
import calls
import icons { Icon }
import router
import ../../src/errands { OrderForm }
import ../../src/orders
import ./layout { Field, Shell }
import ./nothing_to_order { NothingToOrder, is_covered }
import ./order_lines { OrderLines }
import ./own_copy_list { CheckOwnCopies }
import ./timeline { Timeline }

view ReviewScreen() at "/plan/review" in Shell {
  live sheet = await Server.errands.mine()

  <title>"Review your order"</title>
  <header>
    <hgroup>
      <h1>"Review your order"</h1>
      <p>"Once it's submitted, its copies and fees stay as you see them here."</p>
    </hgroup>
    <a class="button ghost" href="/plan"><Icon name={icons.arrow_left}/>"Change your errands"</a>
  </header>
  <div class="beside">
    <div class="stack">
      for row in @sheet.rows if row.problem is not none {
        <p class="alert warning">
          "{row.name} isn't in this plan yet. Go back, and date it or remove it."
        </p>
      }
      if @sheet.rows.is_empty() {
        <p class="empty">"There are no errands on your form."</p>
      }
      <CheckOwnCopies planned={@sheet.copies}/>
      <Timeline planned={@sheet.copies} near={@sheet.today}/>
    </div>
    if is_covered(@sheet) {
      <div class="card stack"><OrderLines planned={@sheet.copies}/><NothingToOrder/></div>
    } else {
      <SubmitForm sheet={@sheet}/>
    }
  </div>
}

view SubmitForm(sheet: OrderForm) {
  live decision = calls.deciding_on(sheet.copies)

  <form
    class="card"
    on.submit={
      id = await Server.orders.submit(@decision.seen, form)
      router.replace("/orders/{id}")
    }
  >
    <OrderLines planned={sheet.copies}/>
    <Field label="One spouse's full name" name="first_spouse" required/>
    <Field label="The other's full name" name="second_spouse" required/>
    <Field label="Wedding date" name="wedding_date" type="date" required/>
    <div><label>"Anything the clerk should know" <textarea name="note"></textarea></label></div>
    <button class="primary">"Submit the order"</button>
    <small class="muted">
      "Give your names as they were on the license. The clerks will see your errands, and you pay when you collect."
    </small>
  </form>
}
