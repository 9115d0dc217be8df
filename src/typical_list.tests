import test_tabs { css }
import server/scenarios { TestClient }
import ./account { joined, signed_in }
import ./main { play }
import ./uses

with scenarios

// Returns the office's clerk.
pub fn open_typical_office() -> TestClient {
  clerk = signed_in("admin")
  clerk.send(Server.typical_list.load())
  clerk
}

pub fn use_named(client: TestClient, name: Str) -> Text {
  listed = client.send(Server.uses.list())
  copy (listed.first_where(it => it.use.name == name) else panic("not listed")).id
}

test "a new office starts from the typical list, which loads only once" with test_tabs {
  play(() => {
    clerk = signed_in("admin")
    expect joined("ann").send(Server.typical_list.load()) fails e and e.kind is :forbidden
    tab = clerk.open_tab("/")
    tab.click("Start the list")
    tab.click("Start from a typical list")
    expect tab.texts(css(".kind h3")) == ["Standard", "Extended", "Apostille"]

    needed = clerk.send(Server.uses.list()).map(listed => listed.kind.name)
    expect needed.size == 12 and needed.count(name => name == "Standard") == 8
    expect clerk.send(Server.typical_list.load()) fails e
      and e.message == "The list has already been started."
  })
}
