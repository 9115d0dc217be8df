import calls { Seen }
import server/access_test { Customer }
import server/scenarios { TestClient, anonymous, checkpoint }
import server/two_worlds
import ../share/certificates { KindDetails, Name, Use }
import ../share/copies { CopyId }
import ../share/planner { march }
import ./desk
import ./errands
import ./kinds
import ./main { play }
import ./order { Progress }
import ./orders
import ./own_copies
import ./people
import ./reset
import ./scenes {
  add_copy, add_use, invited, joined, late_call, mailed_code, open_office, order_for, progress_of,
  restore, signed_in, submission, tick, tip_for, turn_down_as, use_named, withdraw,
}
import ./typical_list
import ./uses

// This fails if a user can see or change what's another's, or use what's only for staff. It finds
// each export by itself. What the app means to share is listed here.
test "each route keeps users apart" with scenarios {
  set_time_limit(5m)
  access_test.run(play, set_up_users, [
    :shared("/_calls/account/join"),
    :shared("/_calls/reset/*"),
    :shared("/_calls/kinds/list"),
    :shared("/_calls/uses/list"),
    :shared_input("/_calls/errands/set_ticked", "use_id"),
    :shared_input("/_calls/errands/add_another", "use_id"),
    :shared_input("/_calls/errands/add_own", "kind_id"),
    :shared_input("/_calls/own_copies/add", "kind_id"),
  ])
}

// The test above lets a `:shared` route send anything. This one plays a scene twice, changing only
// a secret, and fails if any route then sends an outsider something different.
test "only staff can tell what a member's email address is" with scenarios {
  set_time_limit(20m)
  two_worlds.run(play, worlds => {
    (_, admin, (bo, _)) = (open_office(), signed_in("admin"), invited("bo"))
    _ = worlds.secretly_either(
      owner: admin,
      outsiders: [bo, anonymous()],
      () => admin.post_call(Server.people.invite("Ann", "ann@example.com", :couple)),
      () => admin.post_call(Server.people.invite("Ann", "amy@example.com", :couple)),
    )
    try_the_rest(bo, "Bank")
  })
}

test "another couple can't tell that Ann has ordered" with scenarios {
  set_time_limit(20m)
  two_worlds.run(play, worlds => {
    (_, ann, bo) = (open_office(), joined("ann"), joined("bo"))
    tick(ann, "Visa", 9)
    submitting = submission(ann)
    placed =
      worlds.secretly(owner: ann, outsiders: [bo, anonymous()], () => ann.post_call(submitting))
    try_the_rest(bo, "Bank")

    // Bo has somehow got the order's id, and guesses the rest of what these calls take.
    seen = Seen.of(Progress { id: placed.text_at(""), status: :waiting, moves: 0 })
    for (outsider, spare) in [(bo, "cy"), (anonymous(), "di")] {
      _ = outsider.post_call(Server.orders.withdraw(seen))
      _ = outsider.post_call(Server.orders.restore(seen))
      _ = outsider.post_call(Server.desk.mark(seen, :ready))
      _ = outsider.post_call(Server.desk.turn_down(seen, "Junk."))
      reset_a_password(outsider, spare)
    }
  })
}

test "not even a clerk can tell what's on Ann's form" with scenarios {
  set_time_limit(20m)
  two_worlds.run(play, worlds => {
    (office, ann, bo) = (open_office(), joined("ann"), joined("bo"))
    ticking = Server.errands.set_ticked(office.visa, true)
    _ = worlds.secretly(owner: ann, outsiders: [office.clerk, bo], () => ann.post_call(ticking))
    for (outsider, spare) in [(copy office.clerk, "cy"), (bo, "di")] {
      try_the_rest(outsider, "Bank")
      reset_a_password(outsider, spare)
    }
  })
}

test "not even a clerk can tell that Ann has a copy that her order doesn't use" with scenarios {
  set_time_limit(20m)
  two_worlds.run(play, worlds => {
    (office, ann, bo) = (open_office(), joined("ann"), joined("bo"))
    adding = Server.own_copies.add(office.standard, march(2))
    added = worlds.secretly(owner: ann, outsiders: [office.clerk, bo], () => ann.post_call(adding))
    _ = order_for(ann, [("Visa", 9)])
    id = CopyId.added(added.text_at("added"))
    for (outsider, spare) in [(copy office.clerk, "cy"), (bo, "di")] {
      _ = outsider.post_call(late_call(outsider, id, 90))
      _ = outsider.post_call(Server.own_copies.remove(id))
      try_the_rest(outsider, "Bank")
      reset_a_password(outsider, spare)
    }
  })
}

test "not even a clerk can tell that a copy which Ann has ordered with was late" with scenarios {
  set_time_limit(20m)
  two_worlds.run(play, worlds => {
    (office, ann, bo) = (open_office(), joined("ann"), joined("bo"))
    dating = late_call(ann, add_copy(ann), 5)
    _ = worlds.secretly(owner: ann, outsiders: [office.clerk, bo], () => ann.post_call(dating))
    _ = order_for(ann, [("Bank", 7), ("Visa", 9)])
    for (outsider, spare) in [(copy office.clerk, "cy"), (bo, "di")] {
      try_the_rest(outsider, "Bank")
      reset_a_password(outsider, spare)
    }
  })
}

// The typical list only loads while there are no kinds, so the scenes above can't load it.
test "a clerk who clears the list and loads the typical one can't tell what Ann needs"
    with scenarios {
  set_time_limit(20m)
  two_worlds.run(play, worlds => {
    (clerk, ann) = (signed_in("admin"), joined("ann"))
    only_kind = KindDetails { name: "Standard", fee: 15 }
    kind_id = clerk.send(Server.kinds.add(only_kind))
    adding = Server.errands.add_own(Use { name: "Consulate", kind_id, handling: :kept })
    _ = worlds.secretly(owner: ann, outsiders: [copy clerk], () => ann.post_call(adding))
    clerk.send(Server.kinds.remove(kind_id, Seen.of(only_kind)))
    clerk.send(Server.typical_list.load())
    try_the_rest(clerk, clerk.send(Server.uses.list())[0].use.name)
    reset_a_password(clerk, "cy")
  })
}

// The outsider asks for a link for Ann, and then uses one for a spare account of their
// own, since that signs the account out.
fn reset_a_password(outsider: TestClient, spare: Str) {
  _ = joined(spare)
  since = checkpoint()
  outsider.send(Server.reset.send_link("ann@example.com"))
  outsider.send(Server.reset.send_link("{spare}@example.com"))
  outsider.send(Server.reset.set_password(mailed_code(spare, since), "another-password"))
}

// two_worlds can't make up these calls by itself, so an outsider sends each of them here.
fn try_the_rest(outsider: TestClient, use: Str) {
  withdrawn = order_for(outsider, [(use, 9)], name: "Bo")
  withdraw(outsider, withdrawn)
  restore(outsider, withdrawn)
  withdraw(outsider, withdrawn)
  outsider.send(Server.orders.plan_again(withdrawn))
  outsider.send(tip_for(outsider, tick(outsider, use, 9), 10))
  waiting = progress_of(outsider, order_for(outsider, [(use, 9)], name: "Bo"))
  _ = outsider.post_call(Server.desk.mark(Seen.of(waiting), :ready))

  // If that order is now ready, its copy would do for an errand on the same day.
  junk = progress_of(outsider, order_for(outsider, [(use, 8)], name: "Bo"))
  _ = outsider.post_call(Server.desk.turn_down(Seen.of(junk), "Junk."))
  _ = outsider.post_call(Server.typical_list.load())
  date_and_remove_copies(outsider)
}

// Leaves the user with one copy, which is free too late for any of their errands.
fn date_and_remove_copies(user: TestClient) {
  _ = user.send(late_call(user, add_copy(user), 90))
  user.send(Server.own_copies.remove(add_copy(user)))
}

// List what a lower role may use after `except`, so that a route that's added later is refused too.
const only_for_admins = """
  /_calls/people/* except /_calls/people/list /_calls/people/invite /_calls/people/withdraw
  /_calls/people/set_disabled
  """

// This is called for each of two users, on one server. If the test can't make an export work, it
// prints a line to add here, and a release waits for that.
fn set_up_users(name: Str) -> Customer {
  (user, signed_out, admin) = (joined(name), joined("old-{name}"), signed_in("admin"))
  expect signed_out.post("/_calls/sign_out", "").status() == 204
  ((clerk, _), (leaver, leaver_id)) =
    (invited("clerk-{name}", :clerk), invited("left-{name}", :clerk))
  place_orders(user, Name.of(name) else panic("that's a name"), listed_use(admin, name), clerk)
  Customer {
    people: [user],
    staff: [copy admin, copy clerk],  // They may see every user's data.
    staff_only: [
      "/_calls/people/*",
      "/_calls/desk/*",
      "/_calls/kinds/add",
      "/_calls/kinds/update",
      "/_calls/kinds/remove",
      "/_calls/typical_list/load",
      "/_calls/uses/add",
      "/_calls/uses/update",
      "/_calls/uses/remove",
    ],
    refused: [(signed_out, "/_calls/account/my_name"), (clerk, only_for_admins)],
    leavers: [(leaver, admin.new_call(Server.people.set_disabled(leaver_id, true)))],
  }
}

// Leaves the couple with a withdrawn order, a waiting one, one that was turned down, one that has a
// warning, errands on their form, and a copy of their own.
fn place_orders(couple: TestClient, name: Name, use: Str, clerk: TestClient) {
  order_with_a_lost_copy(couple, name, use)
  turn_down_as(clerk, order_for(couple, [(use, 4)], name: name), "We have no record of {name}.")
  withdrawn = order_for(couple, [(use, 5)], name: name)
  _ = order_for(couple, [(use, 6)], name: name)
  withdraw(couple, withdrawn)
  restore(couple, withdrawn)
  withdraw(couple, withdrawn)
  couple.send(Server.orders.plan_again(withdrawn))
  couple.send(tip_for(couple, tick(couple, use, 5), 7))
  couple.send(Server.errands.add_another(use_named(couple, use)))
  date_and_remove_copies(couple)
}

// The warning names an errand of their own, which has their name.
fn order_with_a_lost_copy(couple: TestClient, name: Name, use: Str) {
  (own, kind_id) = (add_copy(couple), couple.send(Server.kinds.list())[0].id)
  couple.send(Server.errands.add_own(Use { name, kind_id, handling: :returned(30) }))
  couple.send(Server.errands.set_date(couple.send(Server.errands.mine()).rows[0].id, march(2)))
  _ = order_for(couple, [(use, 3)], name: name)
  couple.send(Server.own_copies.remove(own))
}

// Both users share a server, so each gets a use of their own. This returns its name, which mustn't
// look like theirs.
fn listed_use(clerk: TestClient, user_name: Str) -> Text {
  name = Name.of("Number {user_name.size}") else panic("that's a name")
  kind_id = clerk.send(Server.kinds.add(KindDetails { name, fee: 15 }))
  _ = add_use(clerk, name, kind_id, :kept)
  name
}
