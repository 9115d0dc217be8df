import test_tabs { css }
import server/scenarios
import ./main { play }
import ./scenes { joined, signed_in }
import ./uses

with scenarios

test "a new office starts from the typical list, which loads only once" with test_tabs {
  play(() => {
    clerk = signed_in("admin")
    expect joined("ann").send(Server.typical_list.load()) fails e and e.kind is :forbidden
    tab = clerk.open_tab("/")
    tab.click("Start the list")
    tab.click("Start from a typical list")
    expect tab.texts(css(".kind h3")) == ["Standard", "Extended", "Apostille"]

    needed = clerk.send(Server.uses.list()).map(listed => listed.kind.name)
    expect needed.size == 12 and needed.count(name => name == "Standard") == 8
    expect clerk.send(Server.typical_list.load()) fails e
      and e.message == "The list has already been started."
  })
}
