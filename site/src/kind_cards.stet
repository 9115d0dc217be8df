// The kinds on the clerk's list, and the dialogs for adding and editing one.
import calls
import editing { Draft }
import icons { Icon }
import widgets/dialog
import ../../share/certificates { Kind, KindDetails }
import ../../src/kinds
import ../../src/typical_list
import ./layout { EditAndRemove, Field, KindTag, SaveOrCancel }
import ./wording

pub view KindCards(offered: List<Kind>) {
  var is_adding = false

  <section class="stack">
    <header class="row">
      <h2>"Kinds of certificate"</h2>
      <button class="end" on.click={@is_adding = true}>
        <Icon name={icons.plus}/>"Add a kind"
      </button>
    </header>
    if offered.is_empty() {
      <div class="empty">
        <p>"Nothing is on offer yet."</p>
        <button class="primary" on.click={await Server.typical_list.load()}>
          "Start from a typical list"
        </button>
        <small>
          "It has three kinds and twelve uses. Check its fees and days against your own."
        </small>
      </div>
    }
    <div class="kinds">
      for kind in offered { <KindCard kind={kind}/> }
    </div>
    if @is_adding { <NewKindDialog on.close={@is_adding = false}/> }
  </section>
}

view KindCard(kind: Kind) {
  live decision = calls.deciding_on(kind.details())
  var is_editing = false

  fn remove() {
    if await dialog.confirm("Remove {kind.name}?", accept: "Remove", is_destructive: true) {
      await Server.kinds.remove(kind.id, @decision.seen)
    }
  }

  <article class="card kind">
    <h3><KindTag kind={kind}/></h3>
    <p class="muted">{kind.description}</p>
    <footer class="row">
      <strong class="fee">"{wording.money(kind.fee)} a copy"</strong>
      <EditAndRemove name={kind.name} on.change={@is_editing = true} on.remove={await remove()}/>
    </footer>
    if @is_editing {
      <EditKindDialog kind={kind} on.close={@is_editing = false}/>
    }
  </article>
}

view NewKindDialog(on.close) {
  var draft = Draft<KindDetails>.blank()

  <dialog.Dialog aria-label="Add a kind" on.close={on.close()}>
    <form
      edits={edit @draft}
      key="new"
      on.submit={
        _ = await Server.kinds.add(form)
        await on.close()
      }
    >
      <h2>"Add a kind"</h2>
      <KindFields draft={edit @draft} on.cancel={on.close()}/>
    </form>
  </dialog.Dialog>
}

view EditKindDialog(kind: Kind, on.close) {
  var draft = Draft.of(kind.details())

  <dialog.Dialog aria-label="Edit a kind" on.close={on.close()}>
    <form
      edits={edit @draft}
      key={kind.id}
      on.submit={
        await Server.kinds.update(kind.id, form)
        await on.close()
      }
    >
      <h2>"Edit a kind"</h2>
      <KindFields draft={edit @draft} on.cancel={on.close()}/>
    </form>
  </dialog.Dialog>
}

view KindFields(edit draft: Draft<KindDetails>, on.cancel) {
  <Field label="Name" value={edit @draft.name} required autofocus/>
  <div><label>"Description" <textarea value={edit @draft.description}></textarea></label></div>
  <Field
    label="Fee for each copy, in dollars"
    inputmode="decimal"
    value={edit @draft.fee}
    required
  />
  <SaveOrCancel on.cancel={on.cancel()}/>
}
