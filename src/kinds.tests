import test_tabs { css }
import server/scenarios { anonymous }
import ./main { play }
import ./scenes { joined, signed_in }

with scenarios

test "a clerk adds kinds, and each gets a color of its own" with test_tabs {
  play(() => {
    clerk = signed_in("admin")
    tab = clerk.open_tab("/list")
    for (name, fee) in [("Standard", "15"), ("Apostille", "42.50")] {
      tab.click("Add a kind")
      tab.type("Name", name)
      tab.type("Fee for each copy, in dollars", fee)
      tab.click("Save")
    }

    expect tab.texts(css(".kind h3")) == ["Standard", "Apostille"]
    expect tab.texts(css(".kind .fee")) == ["$15.00 a copy", "$42.50 a copy"]
    expect clerk.send(Server.kinds.list()).map(kind => kind.hue) == [1, 2]
  })
}

test "a repeated name and a negative fee are each explained" with test_tabs {
  play(() => {
    clerk = signed_in("admin")
    _ = clerk.send(Server.kinds.add(KindDetails { name: "Standard", fee: 15 }))
    tab = clerk.open_tab("/list")
    tab.click("Add a kind")
    tab.type("Name", "standard ")
    tab.type("Fee for each copy, in dollars", "-1")
    tab.click("Save")
    expect tab.is_visible("Enter a fee from 0 to 1,000 dollars.")
    tab.type("Fee for each copy, in dollars", "1")
    tab.click("Save")
    expect tab.is_visible("There's already a kind with that name.")
  })
}

test "a clerk edits a kind, and then removes it" with test_tabs {
  play(() => {
    clerk = signed_in("admin")
    _ = clerk.send(Server.kinds.add(KindDetails { name: "Standard", fee: 15 }))
    tab = clerk.open_tab("/list")
    tab.click("Edit Standard")
    tab.type("Fee for each copy, in dollars", "17.25")
    tab.click("Save")
    expect tab.texts(css(".kind .fee")) == ["$17.25 a copy"]
    tab.click("Remove Standard")
    tab.click("Remove")
    expect tab.is_visible("Nothing is on offer yet.")
  })
}

test "a clerk whose screen is behind can't overwrite or remove another's edit" {
  play(() => {
    (clerk, first) = (signed_in("admin"), KindDetails { name: "Standard", fee: 15 })
    id = clerk.send(Server.kinds.add(first))
    _ = clerk.send(Server.kinds.update(id, Edit.of(first, KindDetails { ..first, fee: 20 })))
    late_edit = Server.kinds.update(id, Edit.of(first, KindDetails { ..first, fee: 9 }))
    expect clerk.send(late_edit) fails e and e.code == "changed_elsewhere"
    expect clerk.send(Server.kinds.remove(id, Seen.of(first))) fails e
      and e.code == "changed_elsewhere"
    expect clerk.send(Server.kinds.list())[0].fee == 20
  })
}

test "a couple can't change the kinds, and a visitor can't read them" {
  play(() => {
    (ann, first) = (joined("ann"), KindDetails { name: "Standard", fee: 15 })
    id = signed_in("admin").send(Server.kinds.add(first))
    free = KindDetails { name: "Free", fee: 0 }
    expect ann.send(Server.kinds.add(free)) fails e and e.kind is :forbidden
    expect ann.send(Server.kinds.update(id, Edit.of(first, free))) fails e and e.kind is :forbidden
    expect ann.send(Server.kinds.remove(id, Seen.of(first))) fails e and e.kind is :forbidden
    expect anonymous().send(Server.kinds.list()) fails e and e.kind is :signed_out
  })
}
