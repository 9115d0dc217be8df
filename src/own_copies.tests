// Planning with the copies that a couple already has. A scene starts on March 1, 2027, which is day
// 1, so April 20 is day 51.
import calls { Edit, Seen }
import tasks
import server/scenarios { TestClient, kill, start }
import ../share/certificates { KindDetails, Use }
import ../share/planner { march }
import ./account { joined, signed_in }
import ./desk { mark_as, progress_of, turn_down_as }
import ./errands { tick, tip_for }
import ./kinds
import ./main { old_data, play, play_on }
import ./order { Status }
import ./orders { marriage_of, order_for, submission }
import ./typical_list { open_typical_office, use_named }
import ./uses { open_office }

with scenarios

// Gives each copy on the couple's list, as in "Standard from 2027-04-20".
pub fn listed_for(couple: TestClient) -> List<Text> {
  couple.send(Server.errands.mine()).owned.map(it => "{it.kind.name} from {it.existing.free_from}")
}

// Gives each planned copy and its errands, as in "new: Passport".
fn routes(planned: [PlannedCopy]) -> List<Text> {
  planned.map(it => {
    whose = if it.is_new() { "new" } else { "own" }
    "{whose}: {it.errands.map(errand => errand.name).join(", ")}"
  })
}

fn plan_of(couple: TestClient) -> List<Text> { routes(couple.send(Server.errands.mine()).copies) }

// Ticks a use from the typical list, or moves it if it's ticked.
pub fn put_on(couple: TestClient, name: Str, day: Int) {
  couple.send(Server.errands.set_ticked(use_named(couple, name), true))
  for row in couple.send(Server.errands.mine()).rows {
    if row.name == name { couple.send(Server.errands.set_date(row.id, march(day))) }
  }
}

// Orders one errand's copy, which the clerk then makes.
pub fn ready_order(clerk: TestClient, couple: TestClient, name: Str, day: Int) -> Text {
  id = order_for(couple, "Ann", use_named(couple, name), day)
  mark_as(clerk, id, :ready)
  id
}

test "an order's copy is on the list while that's ready or collected, and free once it's back" {
  play(() => {
    (clerk, ann) = (open_typical_office(), joined("ann"))
    id = order_for(ann, "Ann", use_named(ann, "Passport"), 8)
    expect listed_for(ann).is_empty()
    for status in [Status.ready, :collected, :ready] {
      mark_as(clerk, id, status)
      expect listed_for(ann) == ["Standard from 2027-04-20"]
    }

    put_on(ann, "Bank account", 50)
    expect plan_of(ann) == ["new: Bank account"]
    put_on(ann, "Bank account", 51)
    expect plan_of(ann) == ["own: Bank account"]
    expect ann.send(submission(ann)) fails e
      and e.message == "The copies that you have cover every errand, so there's nothing to order."
    expect ann.send(Server.errands.mine()).rows.size == ann.send(Server.orders.mine()).size == 1

    mark_as(clerk, id, :waiting)
    expect listed_for(ann).is_empty() and plan_of(ann) == ["new: Bank account"]
  })
}

test "a second order books the first's copy for as long as it stands, and only pays for new ones" {
  play(() => {
    (clerk, ann) = (open_typical_office(), joined("ann"))
    first = ready_order(clerk, ann, "Bank account", 2)
    put_on(ann, "Social Security card", 20)
    put_on(ann, "House deed or mortgage", 25)
    expect ann.send(submission(ann, marriage_of("Ann", 21))) fails e
      and e.message == "The wedding can't be after your first errand."
    second = ann.send(submission(ann))
    placed = clerk.send(Server.desk.one(second))
    expect routes(placed.copies) == ["own: Social Security card", "new: House deed or mortgage"]
    expect placed.summary.total == 15 and placed.summary.first_needed == march(25)
    expect clerk.send(Server.desk.workload()).copies_to_make == 1

    // The copy is at home on March 10, but is never fitted between its errands.
    mark_as(clerk, first, :waiting)
    mark_as(clerk, first, :ready)
    kill()
    start([])
    put_on(ann, "Driver's license", 10)
    expect listed_for(ann) == ["Standard from 2027-04-04"]
    expect plan_of(ann) == ["new: Driver's license"]
    expect clerk.send(Server.desk.one(second)) == placed

    turn_down_as(clerk, second)
    expect listed_for(ann) == ["Standard from 2027-03-02"]
    expect plan_of(ann) == ["own: Driver's license"]
  })
}

test "a copy follows its kind when that's renamed or repriced, and leaves the list with it" {
  play(() => {
    (office, ann) = (open_office(), joined("ann"))
    mark_as(office.clerk, order_for(ann, "Ann", office.visa, 1), :ready)
    (was, now) = (KindDetails { name: "Apostille", fee: 40 }, KindDetails { name: "Hague", fee: 9 })
    _ = office.clerk.send(Server.kinds.update(office.apostille, Edit.of(was, now)))
    _ = tick(ann, office.visa, 32)
    expect listed_for(ann) == ["Hague from 2027-04-01"] and plan_of(ann) == ["own: Visa"]

    office.remove_use(office.visa)
    office.clerk.send(Server.kinds.remove(office.apostille, Seen.of(now)))
    _ = office.clerk.send(Server.kinds.add(was))
    expect listed_for(ann).is_empty()
  })
}

test "a tip is refused if the copy that it waits for has gone, though the plan is the same" {
  play(() => {
    (clerk, ann) = (open_typical_office(), joined("ann"))
    id = ready_order(clerk, ann, "Passport", 8)
    taking = tip_for(ann, tick(ann, use_named(ann, "Bank account"), 50), 51)
    mark_as(clerk, id, :waiting)
    expect ann.send(taking) fails e and e.code == "changed_elsewhere"
    expect ann.send(Server.errands.mine()).rows[0].date == march(50)
  })
}

test "an order from an earlier release puts its copy on the list, if it's ready" {
  play_on(old_data, () => {
    expect listed_for(signed_in("bo")) == ["Standard from 2027-05-04"]
    expect listed_for(signed_in("ann")).is_empty()
  })
}
