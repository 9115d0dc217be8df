import test_tabs { css }
import server/scenarios { anonymous }
import ./account { joined, signed_in }
import ./main { play }

with scenarios

test "a clerk adds kinds, and each gets a color of its own" with test_tabs {
  play(() => {
    clerk = signed_in("admin")
    tab = clerk.open_tab("/list")
    for (name, fee) in [("Standard", "15"), ("Apostille", "42.50")] {
      tab.click("Add a kind")
      tab.type("Name", name)
      tab.type("Fee for each copy, in dollars", fee)
      tab.click("Save")
    }

    expect tab.texts(css(".kind h3")) == ["Standard", "Apostille"]
    expect tab.texts(css(".kind .fee")) == ["$15.00 a copy", "$42.50 a copy"]
    expect clerk.send(Server.kinds.list()).map(kind => kind.hue) == [1, 2]
  })
}

test "a repeated name and a negative fee are each explained" with test_tabs {
  play(() => {
    clerk = signed_in("admin")
    _ = clerk.send(Server.kinds.add(KindDetails { name: "Standard", fee: 15 }))
    tab = clerk.open_tab("/list")
    tab.click("Add a kind")
    tab.type("Name", "standard ")
    tab.type("Fee for each copy, in dollars", "-1")
    tab.click("Save")
    expect tab.is_visible("Enter a fee from 0 to 1,000 dollars.")
    tab.type("Fee for each copy, in dollars", "1")
    tab.click("Save")
    expect tab.is_visible("There's already a kind with that name.")
  })
}

test "a couple can't add a kind, and a visitor can't read them" {
  play(() => {
    adding = Server.kinds.add(KindDetails { name: "Free", fee: 0 })
    expect joined("ann").send(adding) fails e and e.kind is :forbidden
    expect anonymous().send(Server.kinds.list()) fails e and e.kind is :signed_out
  })
}
