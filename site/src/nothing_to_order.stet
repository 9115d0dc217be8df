// What a couple is offered in place of an order, when their own copies cover every errand.
import icons { Icon }
import ../../src/errands { OrderForm }

// An errand that isn't planned yet may still need a new copy.
pub fn is_covered(sheet: OrderForm) -> Bool {
  not sheet.rows.is_empty()
    and sheet.rows.all(row => row.problem is none)
    and not sheet.copies.any(it => it.is_new())
}

pub view NothingToOrder() {
  <div class="row nothing-to-order">
    <div class="titled" role="status">
      <span>"Your copies cover every errand, so there's nothing to order."</span>
      <small>"This plan books nothing, so we'll go on offering these copies as free."</small>
    </div>
    <button class="primary end screen-only" on.click={Window.print()}>
      <Icon name={icons.printer}/>"Print the plan"
    </button>
  </div>
}
