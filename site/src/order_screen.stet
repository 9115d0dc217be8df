// One order's two screens: its couple's, and the clerks'.
import ../../src/cautions
import ../../src/desk
import ../../src/orders
import ./layout { Shell }
import ./marking { NextStepButton, StepBackButton }
import ./order_news { OrderNews }
import ./order_sheet { OrderHeader, OrderSheet }
import ./turning_down { TurnDownButton }
import ./warnings { Warnings }

view OwnOrderScreen(id: Text) at "/orders/{id}" in Shell {
  live details = await Server.orders.one(id)
  live cautioned = await Server.cautions.for_order(id)

  <OrderHeader summary={@details.summary} today={@details.today}/>
  <OrderNews details={@details}/>
  <Warnings warnings={@cautioned.warnings} today={@details.today}/>
  <OrderSheet details={@details} is_for_clerk={false} sent_as_last={@cautioned.do_last}/>
}

view DeskOrderScreen(id: Text) at "/desk/{id}" in Shell {
  live details = await Server.desk.one(id)

  <OrderHeader summary={@details.summary} today={@details.today}>
    <StepBackButton progress={@details.summary.progress}/>
    <TurnDownButton summary={@details.summary}/>
    <NextStepButton summary={@details.summary} today={@details.today} class="primary"/>
  </OrderHeader>
  <OrderSheet details={@details} is_for_clerk={true}/>
}
