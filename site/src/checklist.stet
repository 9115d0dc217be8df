// The errands that a couple can tick. Each change shows at once, and is saved in the background.
import icons { Icon }
import ../../share/certificates { Handling, Kind }
import ../../src/errands { ErrandRow, OrderForm }
import ../../src/uses { ListedUse }
import ./errand_fields { DateField, ProblemNote, RemoveButton, WhoseField }
import ./layout { KindTag }
import ./wording

pub view Checklist(listed: List<ListedUse>, sheet: OrderForm) {
  live unlisted = sheet.rows.filter(row => not listed.any(it => row.use_id == it.id))

  if listed.is_empty() {
    <p class="empty">"The office hasn't listed any errands yet. Please come back later."</p>
  }
  <ul class="checklist">
    for entry in listed { <ListedItem entry={entry} sheet={sheet}/> }
    for row in @unlisted { <UnlistedItem row={row} sheet={sheet}/> }
  </ul>
}

view ListedItem(entry: ListedUse, sheet: OrderForm) {
  live name = entry.use.name
  live rows = sheet.rows.filter(row => row.use_id == entry.id)
  live is_ticked = Server.errands.set_ticked.pending_for(entry.id)?.is_ticked else (@rows.size > 0)

  <li class.ticked={@is_ticked}>
    <label>
      <input
        type="checkbox"
        aria-label={@name}
        checked={@is_ticked}
        on.change={Server.errands.set_ticked(entry.id, checked)}
      />
      <Title name={@name} kind={entry.kind} handling={entry.use.handling}/>
    </label>
    if @is_ticked {
      <div class="details">
        if not entry.use.advice.is_blank() {
          <small class="muted">{entry.use.advice}</small>
        }
        for i, row in @rows {
          label = if i == 0 { "{@name}" } else { "{@name} {i + 1}" }
          <div class="fields">
            <DateField row={row} name={label} sheet={sheet}/>
            if @rows.size > 1 or not row.whose.is_empty() {
              <WhoseField row={row} name={label}/>
              <RemoveButton row={row} name={label}/>
            }
          </div>
          <ProblemNote row={row}/>
        }
        <button
          class="link again"
          aria-label="Add another {@name}"
          on.click={await Server.errands.add_another(entry.id)}
        >
          <Icon name={icons.plus}/>"Add another, such as your partner's"
        </button>
      </div>
    }
  </li>
}

// This is an errand of the couple's own, or one that the clerk has removed since it was ticked.
view UnlistedItem(row: ErrandRow, sheet: OrderForm) {
  <li class="ticked">
    <div class="fields">
      if row.need is some(need) {
        <Title name={row.name} kind={need.kind} handling={need.handling}/>
      } else {
        <strong>{row.name}</strong>
      }
      <RemoveButton row={row} name={row.name}/>
    </div>
    if row.need is not none { <DateField row={row} name={row.name} sheet={sheet}/> }
    <ProblemNote row={row}/>
  </li>
}

view Title(name: Str, kind: Kind, handling: Handling) {
  <span class="titled">
    <strong>{name}</strong>
    <small><KindTag kind={kind}/> " · {wording.handling(handling)}"</small>
  </span>
}
