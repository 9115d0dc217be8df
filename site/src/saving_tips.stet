// Offers to move an errand where that would save a copy.
import calls
import icons { Icon }
import ../../share/savings { Saving }
import ../../src/errands { OrderForm }
import ./wording

pub view SavingTips(tips: List<Saving>, sheet: OrderForm) {
  live decision = calls.deciding_on(savings.basis(sheet.copies, sheet.owned))

  <div class="tips">
    for saving in tips key saving.errand.id {
      errand = saving.errand
      date = wording.short_date(saving.new_date, sheet.today)
      <div class="tip">
        <Icon name={icons.lightbulb}/>
        <p>
          "If " <strong>{errand.name}</strong> " can wait until {date}, you'll need one copy fewer"
          if errand.kind.fee > 0 { " and save {wording.money(errand.kind.fee)}" }
          "."
        </p>
        <button
          class="small"
          aria-label="Move {errand.name} to {date}"
          on.click={await Server.errands.take_tip(@decision.seen, errand.id, saving.new_date)}
        >
          "Move it"
        </button>
      </div>
    }
  </div>
}
