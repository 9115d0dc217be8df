import tasks
import server/scenarios { TestClient }
import ./account { joined }
import ./errands { tick }
import ./main { play }
import ./orders { order_for }
import ./people { invited }
import ./uses { open_office }

with scenarios

pub fn progress_of(reader: TestClient, id: Str) -> Progress {
  reader.send(Server.orders.one(id)).summary.progress
}

pub fn mark_as(clerk: TestClient, id: Str, status: Status) {
  _ = clerk.send(Server.desk.mark(Seen.of(progress_of(clerk, id)), status))
}

fn couples_in(clerk: TestClient, status: Status, query: Query = Query {}) -> List<Text> {
  clerk.send(Server.desk.list(status, query)).rows.map(row => row.couple)
}

test "orders come by their first date, and a tie by which was submitted first" {
  play(() => {
    (office, ann) = (open_office(), joined("ann"))
    _ = order_for(ann, "Zoe", office.bank, 20)
    _ = order_for(ann, "Ann", office.bank, 20)
    _ = tick(ann, office.passport, 90)
    _ = order_for(ann, "Inés", office.visa, 5)
    expect couples_in(office.clerk, :waiting) == ["Inés & Sam", "Zoe & Sam", "Ann & Sam"]
    expect couples_in(office.clerk, :waiting, Query { sort: "-first_needed" })[0] == "Ann & Sam"
    expect couples_in(office.clerk, :waiting, Query { search: "sam ines" }) == ["Inés & Sam"]
    expect couples_in(office.clerk, :waiting, Query { page: 2, page_size: 2 }) == ["Ann & Sam"]
  })
}

test "an order is marked ready and then collected, and each step can be taken back" {
  play(() => {
    (office, ann) = (open_office(), joined("ann"))
    id = order_for(ann, "Ann", office.bank, 20)
    expect mark_as(office.clerk, id, :collected) fails e
      and e.message == "An order that's waiting can't be marked collected."
    expect mark_as(office.clerk, id, :withdrawn) fails e and e.kind is :invalid
    for status in [Status.ready, :collected, :ready, :waiting] {
      mark_as(office.clerk, id, status)
      expect progress_of(ann, id).status == status
      expect Status.all.filter(it => couples_in(office.clerk, it).size == 1) == [status]
    }
  })
}

test "of two clerks who mark one order at once, the second is told" {
  play(() => {
    office = open_office()
    id = order_for(joined("ann"), "Ann", office.bank, 20)
    clerks = [copy office.clerk, invited("cy", :clerk).0]
    marking = Server.desk.mark(Seen.of(progress_of(office.clerk, id)), :ready)
    replies = simulate(only: [], () => tasks.map_index(2, i => clerks[i].post_call(marking)))
    expect replies.count(reply => reply.status() == 200) == 1
    expect replies.count(reply => reply.contains("Another clerk has just marked this order.")) == 1
  })
}

test "a late press doesn't mark an order that has been sent back since" {
  play(() => {
    office = open_office()
    id = order_for(joined("ann"), "Ann", office.bank, 20)
    late = Server.desk.mark(Seen.of(progress_of(office.clerk, id)), :ready)
    mark_as(office.clerk, id, :ready)
    mark_as(office.clerk, id, :waiting)
    expect office.clerk.send(late) fails e and e.code == "changed_elsewhere"
  })
}

test "a couple can't see the desk, or mark their own order" {
  play(() => {
    ann = joined("ann")
    id = order_for(ann, "Ann", open_office().bank, 20)
    expect couples_in(ann, :waiting) fails e and e.kind is :forbidden
    expect ann.send(Server.desk.workload()) fails e and e.kind is :forbidden
    expect mark_as(ann, id, :ready) fails e and e.kind is :forbidden
  })
}
