// A submitted order, as both its couple and the clerks see it.
import icons { Icon }
import locale
import time { Date }
import ../../src/orders { Details, Summary }
import ./layout { StatusBadge }
import ./order_lines { OrderLines }
import ./timeline { Timeline }

// `children` are more buttons.
pub view OrderHeader(summary: Summary, today: Date, children: view()) {
  <title>"Order {summary.reference}"</title>
  <header>
    <hgroup>
      <h1>{summary.couple}</h1>
      <p>"Order {summary.reference} " <StatusBadge summary={summary} today={today}/></p>
    </hgroup>
    <div class="row actions">
      <button class="ghost" on.click={Window.print()}><Icon name={icons.printer}/>"Print"</button>
      children()
    </div>
  </header>
}

pub view OrderSheet(details: Details, is_for_clerk: Bool, sent_as_last: List<Text> = []) {
  if details.reason is some(reason) {
    <div class="alert danger">
      <div class="titled reason">
        <strong>"Turned down on {locale.moment_date(details.status_since)}"</strong>
        <span>{reason}</span>
      </div>
    </div>
  }
  <div class="beside">
    <Timeline
      planned={details.copies}
      near={details.summary.first_needed}
      sent_as_last={sent_as_last}
      is_for_clerk={is_for_clerk}
    />
    <aside class="card stack">
      <OrderLines planned={details.copies} is_for_clerk={is_for_clerk}/>
      <Facts details={details}/>
    </aside>
  </div>
}

view Facts(details: Details) {
  <dl class="facts">
    <dt>"First needed"</dt>
    <dd>{locale.date(details.summary.first_needed)}</dd>
    <dt>"Wedding date"</dt>
    <dd>{locale.date(details.marriage.wedding_date)}</dd>
    <dt>"Submitted"</dt>
    <dd>{locale.moment_date(details.submitted_at)}</dd>
    <dt>"Email"</dt>
    <dd>{details.email}</dd>
    if not details.marriage.note.is_blank() {
      <dt>"Note"</dt>
      <dd>{details.marriage.note}</dd>
    }
  </dl>
}
