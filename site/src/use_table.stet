// The uses on the clerk's list, and the dialogs for adding and editing one.
import calls
import editing { Draft }
import icons { Icon }
import extra/data_table
import widgets/dialog
import ../../share/certificates { Kind, Use }
import ../../src/uses { ListedUse }
import ./layout { EditAndRemove, KindTag, SaveOrCancel }
import ./use_fields { UseFields }
import ./wording

pub view UseTable(listed: List<ListedUse>, offered: List<Kind>) {
  var is_adding = false
  live columns = [
    data_table.column("use.name", "Use", cell_class: "wrap"),
    data_table.column("kind.name", "Kind it needs"),
    data_table.column("handling", "The copy is", has_data: false),
    data_table.actions_column("Actions", width: 96),
  ]
  live table = data_table.table(listed, row => row.id, @columns, is_paged: false)

  <section class="stack">
    <header class="row">
      <h2>"Common uses"</h2>
      <button class="end" disabled={offered.is_empty()} on.click={@is_adding = true}>
        <Icon name={icons.plus}/>
        "Add a use"
      </button>
    </header>
    <data_table.Table table={@table} label="Common uses" empty="Add a kind, and then its uses.">
      view cell(row, field) {
        match field {
          "use.name" => <div class="titled">
            <strong>{row.use.name}</strong><small>{row.use.advice}</small>
          </div>
          "kind.name" => <KindTag kind={row.kind}/>
          "handling" => <span class="handling">{wording.handling(row.use.handling)}</span>
          else => <UseButtons listed={row} offered={offered}/>
        }
      }
    </data_table.Table>
    if @is_adding {
      <NewUseDialog offered={offered} on.close={@is_adding = false}/>
    }
  </section>
}

view UseButtons(listed: ListedUse, offered: List<Kind>) {
  live decision = calls.deciding_on(listed.use)
  var is_editing = false

  fn remove() {
    question = "Remove {listed.use.name}?"
    detail = "Submitted orders keep it. Couples who are still planning are told that it's gone."
    if await dialog.confirm(question, detail: detail, accept: "Remove", is_destructive: true) {
      await Server.uses.remove(listed.id, @decision.seen)
    }
  }

  <EditAndRemove name={listed.use.name} on.change={@is_editing = true} on.remove={await remove()}/>
  if @is_editing {
    <EditUseDialog listed={listed} offered={offered} on.close={@is_editing = false}/>
  }
}

view NewUseDialog(offered: List<Kind>, on.close) {
  var draft = Draft<Use>.blank()

  <dialog.Dialog aria-label="Add a use" on.close={on.close()}>
    <form
      edits={edit @draft}
      key="new"
      on.submit={
        _ = await Server.uses.add(form)
        await on.close()
      }
    >
      <h2>"Add a use"</h2>
      <ListedUseFields draft={edit @draft} offered={offered} on.cancel={on.close()}/>
    </form>
  </dialog.Dialog>
}

view EditUseDialog(listed: ListedUse, offered: List<Kind>, on.close) {
  var draft = Draft.of(listed.use)

  <dialog.Dialog aria-label="Edit a use" on.close={on.close()}>
    <form
      edits={edit @draft}
      key={listed.id}
      on.submit={
        await Server.uses.update(listed.id, form)
        await on.close()
      }
    >
      <h2>"Edit a use"</h2>
      <ListedUseFields draft={edit @draft} offered={offered} on.cancel={on.close()}/>
    </form>
  </dialog.Dialog>
}

view ListedUseFields(edit draft: Draft<Use>, offered: List<Kind>, on.cancel) {
  <UseFields draft={edit @draft} offered={offered}/>
  <div><label>"Advice for couples" <textarea value={edit @draft.advice}></textarea></label></div>
  <SaveOrCancel on.cancel={on.cancel()}/>
}
