import test_tabs { css }
import server/scenarios
import ../share/certificates { KindDetails }
import ./kinds
import ./main { play }
import ./scenes { add_use, joined, open_office }

with scenarios

test "the list shows each use's kind, and what happens to its copy" with test_tabs {
  play(() => {
    tab = open_office().clerk.open_tab("/list")
    expect tab.texts(css("tbody strong")) == ["Bank", "License", "Passport", "Visa"]
    expect tab.texts(css("tbody .kind-tag")) == ["Standard", "Standard", "Standard", "Apostille"]
    expect tab.texts(css("tbody .handling"))
      == ["Handed straight back", "Returned after 10 days", "Kept", "Returned after 30 days"]
  })
}

test "a clerk adds a use, edits it and removes it" with test_tabs {
  play(() => {
    office = open_office()
    tab = office.clerk.open_tab("/list")
    tab.click("Add a use")
    tab.type("What it's for", "Pension")
    tab.type("Kind it needs", "Apostille")
    tab.click("It's returned")
    tab.type("Days until it's back, or 0 if it's handed straight back", "400")
    tab.click("Save")
    expect tab.is_visible("Enter a number of days from 0 to 365.")
    tab.type("Days until it's back, or 0 if it's handed straight back", "1")
    tab.click("Save")
    id = office.clerk.send(Server.uses.list())[4].id
    expect office.use(id)
      == Use { name: "Pension", kind_id: office.apostille, handling: :returned(1) }

    tab.click("Edit Pension")
    tab.click("It's kept")
    tab.click("Save")
    expect office.use(id).handling == :kept
    tab.click("Remove Pension")
    tab.click("Remove")
    expect tab.count(css("tbody strong")) == 4
  })
}

test "a use needs a name of its own and a kind that's on offer" {
  play(() => {
    office = open_office()
    expect add_use(office.clerk, "bank", office.standard, :kept) fails e
      and e.message == "There's already a use with that name."
    expect add_use(office.clerk, "Pension", "gone", :kept) fails e
      and e.message == "That kind is no longer on offer. Choose another."
  })
}

test "a use or a kind can't be renamed to another's name, but can keep its own" {
  play(() => {
    office = open_office()
    bank = office.use(office.bank)
    expect office.change_use(office.bank, Use { ..bank, name: "VISA" }) fails e
      and e.message == "There's already a use with that name."
    office.change_use(office.bank, Use { ..bank, name: "BANK" })

    standard = KindDetails { name: "Standard", fee: 15 }
    renaming = Edit.of(standard, KindDetails { ..standard, name: "apostille" })
    expect office.clerk.send(Server.kinds.update(office.standard, renaming)) fails e
      and e.message == "There's already a kind with that name."
  })
}

test "a kind can't be removed while a use needs it" {
  play(() => {
    office = open_office()
    expect office.remove_apostille() fails e
      and e.message == "Visa still needs this kind. Change or remove that use first."
    office.remove_use(office.visa)
    office.remove_apostille()
  })
}

test "a couple reads the uses, but can't change them" with test_tabs {
  play(() => {
    (office, ann) = (open_office(), joined("ann"))
    expect ann.send(Server.uses.list()).size == 4
    tab = ann.open_tab("/list")
    expect tab.is_visible("Only clerks can change the list.") and not tab.is_visible("Add a use")
    bank = office.use(office.bank)
    expect add_use(ann, "Pension", office.standard, :kept) fails e and e.kind is :forbidden
    expect ann.send(Server.uses.update(office.bank, Edit.of(bank, bank))) fails e
      and e.kind is :forbidden
    expect ann.send(Server.uses.remove(office.bank, Seen.of(bank))) fails e and e.kind is :forbidden
  })
}
