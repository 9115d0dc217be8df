// The errands that a couple can tick. Each change shows at once, and is saved in the background.
import icons { Icon }
import ../../src/errands { ErrandRow, OrderForm }
import ../../src/uses { ListedUse }
import ./layout { KindTag }
import ./wording

pub view Checklist(listed: List<ListedUse>, sheet: OrderForm) {
  live unlisted = sheet.rows.filter(row => not listed.any(it => it.id == row.use_id))

  if listed.is_empty() {
    <p class="empty">"The office hasn't listed any errands yet. Please come back later."</p>
  }
  <ul class="checklist">
    for row in @unlisted { <UnlistedItem row={row}/> }
    for entry in listed { <ListedItem entry={entry} sheet={sheet}/> }
  </ul>
}

view ListedItem(entry: ListedUse, sheet: OrderForm) {
  live rows = sheet.rows.filter(row => row.use_id == entry.id)
  live is_ticked = Server.errands.set_ticked.pending_for(entry.id)?.is_ticked else (@rows.size > 0)

  <li class.ticked={@is_ticked}>
    <label>
      <input
        type="checkbox"
        aria-label={entry.use.name}
        checked={@is_ticked}
        on.change={Server.errands.set_ticked(entry.id, checked)}
      />
      <span class="titled">
        <strong>{entry.use.name}</strong>
        <small><KindTag kind={entry.kind}/> " · {wording.handling(entry.use.handling)}"</small>
      </span>
    </label>
    if @is_ticked {
      <div class="details">
        if not entry.use.advice.is_blank() { <small class="muted">{entry.use.advice}</small> }
        for row in @rows {
          <DateField row={row} name={entry.use.name} sheet={sheet}/>
        }
      </div>
    }
  </li>
}

// The clerk has removed this one's use since it was ticked.
view UnlistedItem(row: ErrandRow) {
  <li class="ticked">
    <div class="row">
      <strong>{row.name}</strong>
      <button
        class="ghost icon small end"
        aria-label="Remove {row.name}"
        on.click={await Server.errands.remove(row.id)}
      >
        <Icon name={icons.x}/>
      </button>
    </div>
    <ProblemNote row={row}/>
  </li>
}

view DateField(row: ErrandRow, name: Str, sheet: OrderForm) {
  live date = if Server.errands.set_date.pending_for(row.id) is some(sent) {
    sent.date
  } else {
    row.date
  }

  <input
    type="date"
    aria-label="Date for {name}"
    min="{sheet.today}"
    max="{sheet.last_allowed}"
    value={@date}
    on.change={Server.errands.set_date(row.id, value)}
  />
  <ProblemNote row={row}/>
}

view ProblemNote(row: ErrandRow) {
  if row.problem is some(problem) {
    <small class="problem" class.danger={problem != :no_date} role="status">
      {wording.problem(problem)}
    </small>
  }
}
