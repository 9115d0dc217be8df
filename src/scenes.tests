// The helpers that scenes share. `play`, in main.tests, starts a scene on Monday, March 1, 2027.
// That's day 1, so day 0 is February 28 and day 32 is April 1.
import calls { Edit, ExportCall, Seen }
import test_tabs { BrowserTab }
import server/scenarios {
  Checkpoint, Reply, TestClient, anonymous, as_user, becomes_true, checkpoint, last_as_reply,
}
import ../share/certificates { Handling, KindDetails, Name, Use }
import ../share/copies { CopyId }
import ../share/planner { march }
import ../share/savings
import ./account
import ./desk
import ./errands
import ./kinds
import ./order { Grounds, Marriage, Progress, Status }
import ./orders
import ./own_copies { Lateness }
import ./people
import ./reset
import ./roles { Role }
import ./typical_list
import ./uses

// ## People

// `Server.FILE.NAME(…)` makes the call that the page would. A client's `send` sends it and returns
// the result, or fails as it would on the page. `post_call` returns the whole reply.
pub fn joined(name: Str) -> TestClient {
  since = checkpoint()
  _ = post_join(name, none)
  as_user(name).with_login(post_join(name, mailed_code(name, since)))
}

pub fn post_join(name: Str, code: Text?) -> Reply {
  anonymous().post_call(Server.account.join(name, "{name}@example.com", "a-password", code))
}

// Returns the code in the newest mail to them, which starts with that or with a link that ends in
// it.
pub fn mailed_code(name: Str, since: Checkpoint) -> Text {
  to_them: Text = "MAIL {name.lower_ascii()}@example.com"
  expect becomes_true(20s, () => not since.outgoing_calls(to_them).is_empty())
  line = copy last_as_reply(since.outgoing_calls(to_them)).body.lines()[0]
  Text(line.cut('#').1 else line)
}

// The settings in `play` add an admin, who is `signed_in("admin")`.
pub fn signed_in(name: Str) -> TestClient {
  signing_in = Server.account.sign_in("{name}@example.com", "a-password")
  as_user(name).with_login(anonymous().post_call(signing_in))
}

pub fn join_by_form(tab: BrowserTab, name: Str) {
  tab.click("Create an account")
  tab.type("Email", "{name}@example.com")
  tab.type("Name", name)
  tab.type("Password", "a-password")
  since = checkpoint()
  tab.click("Join")
  tab.type("Code", mailed_code(name, since))
  tab.click("Join")
}

pub fn sign_in_by_form(tab: BrowserTab, name: Str, password: Str) {
  tab.type("Email", "{name}@example.com")
  tab.type("Password", password)
  tab.click("Sign in")
}

// Returns someone whom the admin has invited, and their account's id.
pub fn invited(name: Str, role: Role = :couple) -> (TestClient, Text) {
  (admin, since) = (signed_in("admin"), checkpoint())
  admin.send(Server.people.invite(name, "{name}@example.com", role))
  anonymous().send(Server.reset.set_password(mailed_code(name, since), "a-password"))
  (signed_in(name), id_of(admin, name))
}

pub fn id_of(staff: TestClient, name: Str) -> Text {
  everyone = staff.send(Server.people.list())
  copy (everyone.first_where(it => it.email == "{name}@example.com") else panic("not listed")).id
}

// ## The clerk's list

// Returns the office's clerk.
pub fn open_typical_office() -> TestClient {
  clerk = signed_in("admin")
  clerk.send(Server.typical_list.load())
  clerk
}

pub fn use_named(client: TestClient, name: Str) -> Text {
  listed = client.send(Server.uses.list())
  copy (listed.first_where(it => it.use.name == name) else panic("not listed")).id
}

// The ids of the list that most scenes start from.
pub data Office {
  clerk: TestClient,
  standard: Text,
  apostille: Text,
  bank: Text,
  license: Text,
  passport: Text,
  visa: Text,
}

// The standard kind costs $15, and the apostille $40.
pub fn open_office() -> Office {
  clerk = signed_in("admin")
  standard = clerk.send(Server.kinds.add(KindDetails { name: "Standard", fee: 15 }))
  apostille = clerk.send(Server.kinds.add(KindDetails { name: "Apostille", fee: 40 }))
  Office {
    bank: add_use(clerk, "Bank", standard, :returned(0)),
    license: add_use(clerk, "License", standard, :returned(10)),
    passport: add_use(clerk, "Passport", standard, :kept),
    visa: add_use(clerk, "Visa", apostille, :returned(30)),
    clerk,
    standard,
    apostille,
  }
}

pub fn add_use(clerk: TestClient, name: Str, kind_id: Str, handling: Handling) -> Text {
  clerk.send(Server.uses.add(Use { name, kind_id, handling }))
}

pub fn Office.use(self, id: Str) -> Use {
  copy (@clerk.send(Server.uses.list()).first_where(it => it.id == id) else panic("not listed")).use
}

pub fn Office.change_use(self, id: Str, use: Use) {
  _ = @clerk.send(Server.uses.update(id, Edit.of(@use(id), use)))
}

pub fn Office.remove_use(self, id: Str) { @clerk.send(Server.uses.remove(id, Seen.of(@use(id)))) }

pub fn Office.remove_apostille(self) {
  details = KindDetails { name: "Apostille", fee: 40 }
  @clerk.send(Server.kinds.remove(@apostille, Seen.of(details)))
}

// ## A couple's form and copies

// Ticks the use with this name if it isn't ticked yet, dates it, and returns the errand's id.
pub fn tick(couple: TestClient, name: Str, day: Int) -> ignorable Text {
  use_id = use_named(couple, name)
  couple.send(Server.errands.set_ticked(use_id, true))
  rows = couple.send(Server.errands.mine()).rows
  row = rows.last_where(it => it.use_id == use_id) else panic("it was just ticked")
  couple.send(Server.errands.set_date(row.id, march(day)))
  copy row.id
}

// The call that a couple's page would make for a tip, on their form as it stands now.
pub fn tip_for(couple: TestClient, id: Str, day: Int) -> ExportCall<()> {
  sheet = couple.send(Server.errands.mine())
  Server.errands.take_tip(Seen.of(savings.basis(sheet.copies, sheet.owned)), id, march(day))
}

// Adds a copy of the first kind, which is Standard.
pub fn add_copy(couple: TestClient, free_day: Int = 1) -> CopyId {
  couple.send(Server.own_copies.add(couple.send(Server.kinds.list())[0].id, march(free_day)))
}

// The call that a couple's page would make to date a copy, or to clear its date.
pub fn late_call(couple: TestClient, id: CopyId, day: Int?) -> ExportCall<Lateness> {
  was = Lateness { free_from: couple.send(Server.errands.mine()).late_until.get(id) }
  Server.own_copies.set_late(id, Edit.of(was, Lateness { free_from: day.map(it => march(it)) }))
}

// Gives each copy on the couple's list, as in "Standard from 2027-04-20".
pub fn listed_for(couple: TestClient) -> List<Text> {
  couple.send(Server.errands.mine()).owned.map(it => "{it.kind.name} from {it.existing.free_from}")
}

// Opens the form of a new couple who have ticked these uses from the typical list, for these days.
pub fn typical_form(ticked: [(Str, Int)], has_copy: Bool = false) -> BrowserTab {
  (_, ann) = (open_typical_office(), joined("ann"))
  if has_copy { _ = add_copy(ann) }
  for (name, day) in ticked { tick(ann, name, day) }
  ann.open_tab("/plan")
}

// ## Placing an order

const february_27 = -1

pub fn marriage_of(first_spouse: Name, wedding_day: Int = february_27) -> Marriage {
  Marriage { first_spouse, second_spouse: "Sam", wedding_date: march(wedding_day) }
}

// The call that a couple's page would make for their form as it stands now.
pub fn submission(couple: TestClient, marriage: Marriage = marriage_of("Ann")) -> ExportCall<Text> {
  Server.orders.submit(Seen.of(couple.send(Server.errands.mine()).copies), marriage)
}

// Ticks these uses for these days, orders all that's then on the form, and returns the order's id.
pub fn order_for(
  couple: TestClient,
  ticked: [(Str, Int)],
  name: Name = "Ann",
  wedding_day: Int = february_27,
) -> Text {
  for (use, day) in ticked { tick(couple, use, day) }
  couple.send(submission(couple, marriage_of(name, wedding_day)))
}

pub fn ready_order(clerk: TestClient, couple: TestClient, ticked: [(Str, Int)]) -> Text {
  id = order_for(couple, ticked)
  mark_as(clerk, id, :ready)
  id
}

pub fn withdrawn_order(couple: TestClient, ticked: [(Str, Int)]) -> Text {
  id = order_for(couple, ticked)
  withdraw(couple, id)
  id
}

pub fn fill_in(tab: BrowserTab) {
  tab.type("One spouse's full name", "Ann Lee")
  tab.type("The other's full name", "Sam Roy")
  tab.type("Wedding date", "2027-02-14")
}

// ## Moving an order

pub fn progress_of(couple: TestClient, id: Str) -> Progress {
  couple.send(Server.orders.one(id)).summary.progress
}

pub fn on_desk(clerk: TestClient, id: Str) -> Seen<Progress> {
  Seen.of(clerk.send(Server.desk.one(id)).summary.progress)
}

pub fn mark_as(clerk: TestClient, id: Str, status: Status) {
  _ = clerk.send(Server.desk.mark(on_desk(clerk, id), status))
}

pub fn turn_down_as(clerk: TestClient, id: Str, reason: Grounds = "Junk.") {
  clerk.send(Server.desk.turn_down(on_desk(clerk, id), reason))
}

pub fn withdraw(couple: TestClient, id: Str) {
  couple.send(Server.orders.withdraw(Seen.of(progress_of(couple, id))))
}

// The call that a couple's page would make for the order as it stands now.
pub fn restore_call(couple: TestClient, id: Str) -> ExportCall<()> {
  Server.orders.restore(Seen.of(progress_of(couple, id)))
}

pub fn restore(couple: TestClient, id: Str) { couple.send(restore_call(couple, id)) }

// Expects that restoring is refused for this reason, and that the refusal changes nothing.
pub fn expect_refusal(couple: TestClient, id: Str, why: Str) {
  (form, placed) = (couple.send(Server.errands.mine()), couple.send(Server.orders.mine()))
  expect restore(couple, id) fails e and e.message == "This order can't be restored, since {why}."
  expect couple.send(Server.errands.mine()) == form and couple.send(Server.orders.mine()) == placed
}
