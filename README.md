# How Many Marriage Certificates

A marriage office's order form. A couple ticks their errands and dates them, and the app works out the fewest certificates, reusing those that get handed back and any that they already have. It draws which copy goes where, and points out a short delay that would save a copy. They can withdraw an order that's waiting, and restore it. An order's page warns them if a copy that it counts on is gone, late or won't be made. Clerks keep the list of kinds and uses, see orders by the first date needed, and mark them ready once the wedding day has come, or turn them down with a reason.

The app can't know what a couple has done with a copy. A plan with nothing to order books nothing, and nor does an order that's withdrawn or turned down. So a copy that was handed over for one of those is offered again as free, until the couple removes it or says that it's late. The form and its review ask them to check whenever a plan uses one of their copies.

NOTES.md has the rules, and any question that's still open.

## Starting it

    ADMIN_EMAIL=you@example.com ADMIN_PASSWORD=a-long-password stet run --watch

Open http://127.0.0.1:8081, sign in as that admin, go to **The list**, and press **Start from a typical list** or write your own. To try it as a couple, create an account in another browser. `stet run` prints the mail that it would send, including the code to join. Admins add clerks under **People**, and can demote or disable each other.

It needs Node 22.15 or later, and its tests need Chromium too. `stet prove` and `stet test --scripts` check it.

## What's proved
An order *stands* unless it's withdrawn or turned down. A couple's *own copies* are those that they already have.

For the planner and the bill, with any errands and any copies of the couple's own:
- Every errand gets exactly one copy, of the errand's kind. A copy's errands are listed in an order in which they can be done. It only goes out again on the same day if it was handed straight back, and otherwise not until the day after it's back. It's never used after it has been kept.
- A copy that isn't new is one of the couple's, is in the plan once, and doesn't go out before it's free.
- No other plan that keeps those rules has fewer new copies of any kind, or needs its first new copy of any kind later. The planner never panics.
- The bill has one line for each kind that has new copies, which counts them, and no other lines. The total is one fee for each new copy, and the lines add up to it.

For a couple's own copies:
- Their list of copies has each one that was made for their ready or collected orders, and each that they've added, once and with its kind as that is now. It leaves out just those that they've removed, that a standing order keeps, or whose kind has gone. It has nothing else.
- Each is free from the first day that it's back from all its errands in all their standing orders, and that isn't before a date saved for it. Saving what they add, date and remove is only tested.

For the order form:
- The plan that a couple is sent serves each errand on their form that can be planned, in the fewest new copies, given their own. Each errand has the couple's date. Its kind, and when its copy comes back, are from the clerk's list, or from the couple if it's an errand of their own.
- An errand can be planned if it's on offer, and dated from today to 730 days ahead. Any other is marked as having a problem.
- A submitted order serves every errand on the form in that way, in the fewest new copies. Its plan is the one that the page says the couple saw. The wedding is no later than any errand, and the form is emptied.
- A form is accepted, with the plan that was sent for it, if it has at least one errand, no problems and such a wedding date. It also has to need a new copy, and be from a clerk or from a couple who have placed fewer than 50 orders.

For a clerk's decisions:
- Marking never makes a waiting order ready before its wedding day. From that day it's accepted, and so is each of the clerk's other steps on any day, if the order hasn't moved since they saw it.
- Turning an order down is accepted just when it's waiting and hasn't moved since the clerk saw it. It saves their reason and the time.

For restoring an order:
- It's accepted just when the order is the caller's, is withdrawn, hasn't moved since they saw it, and neither of the next two rules stops it. Neither the clerk's list nor the limit of 50 comes into it.
- It's stopped by an errand that's dated before today, or that has been put back and is in another of their standing orders.
- It's also stopped if another standing order uses one of its copies, unless one order has finished with the copy before the other begins. And it's stopped if a copy that the couple already had has been removed, is said to be late for its errand, or comes from an order that no longer stands.
- The order is then waiting, with the same id and contents, and no other order is added or changed. The form loses just the errands that came from it.
- These rules know an errand by its id. That it keeps its id when it's put back on the form is only tested.

For the warnings on an order:
- A standing order's warnings name one of its errands just when that's today or later, is on one of the couple's own copies, and the copy has been removed, is said to be late for it, or comes from an order that no longer stands. Which reason a warning gives is only tested.
- An order that doesn't stand has none, and only its couple can ask for them.

For every change that the server can make:
- A new order is its sender's, and is waiting. It has the fewest new copies for the errands that it records, by the clerk's list and the couple's own copies at the time.
- Any other copy in a new order is one of its couple's own. It only goes out once it's back from all its errands in the orders that already stood, so none of those errands keeps it. The same is proved of the plan on the form.
- Only a clerk can add an order beyond the limit for one account.
- A submitted order's contents and owner never change, and it's never removed.
- Only a clerk marks an order, one step at a time. Only its couple withdraws it, while it's waiting. Only they restore it, which makes it waiting again.
- When an order is restored, it doesn't clash with another of its couple's standing orders. The two never need a copy at the same time, and neither needs one after the other has kept it. None of their own copies that it uses has been removed, is said to be late for it, or comes from an order that no longer stands.
- Only a clerk turns an order down, while it's waiting. Nothing about it changes after that, including its reason and date.
- Only a clerk changes the list, and every use needs a kind that's on it. Only its couple changes an order form, or what they've said about their copies.

For reading:
- A couple is sent all of their orders and no others, and can open just those.
- Each order that's sent to a couple or the desk has the status, the bill, the wedding date and the first date needed of the saved order. The bill and that date go by its new copies alone. One that's opened has its saved reason too, if it was turned down.
- A clerk is never refused a page of a tray, or an order that exists.
- Each page of a tray has only orders with that status, by first date needed. With no search, the pages are cut from a list that misses none of the tray.
- Nothing that a couple reads depends on anyone else's orders, form or copies, and nor does a refusal. The same is true of a clerk's own form. Changing a form, or what anyone has said about their copies, changes nothing on the desk. src/privacy.stet lists the ten queries that this covers.
- An order records when each of the couple's own copies was free, which may be a date that they gave for a late one. A clerk who opens it is sent the date of that copy's first errand instead.
- Apart from the store's own rules and its index of statuses, three functions can look inside a private row. One gives an order only to its couple or a clerk. The others give a form, and what's been said about copies, only to their couple.

### Where the proofs stop
- They take Stet's store and sign-in on trust, including who the caller is, that whoever joins has the lowest rank, that only clerks reach the desk, and that a later order gets a later id. Ties on the desk go by that id.
- They're about what the server is sent and what it answers, and not about what's typed or drawn on the page. They don't say how long a call takes, and only the planner is proved never to panic.
- They take the office's date for today as it's given, and the wording of an errand's name too. The proof that a restore is accepted assumes that the form has at most 30 errands.
- They only know where a copy goes from standing orders, and from errands on the form whose dates haven't passed. If a couple hands one over for a plan that had nothing to order, or for an order that's then withdrawn or turned down, it's offered again as free.
- Apart from the warnings, they're about copies as they were when an order was placed or restored. A copy that it books may later be lost or late, or never be made, and the order isn't altered. They also take a couple to be one account.
- They only put errands in order within one plan. If two orders share a copy on one day, saying which errand has to come last is only tested.
- The proof of privacy leaves out replies to mutations, the list of people, mail, and any query that's added without a case in src/privacy.stet.
- The rules about changes don't cover rows that another release saved. So an older order may have more copies than it would get today, or be ready before its wedding.

## What's checked as it runs
- No two kinds share a name, and nor do two uses. Only a clerk sets someone else's name. A change that would break either is refused, but neither is proved.
- Whatever the route, no waiting order becomes ready on a day that's before its wedding in every time zone. The store's rules aren't told the office's zone, so the exact day is only proved of marking, which is the one route that makes an order ready.
- An order has a reason just when it's turned down, and that's up to 300 characters and not blank.
- Each copy is checked against SPEC.md's three rules, and the free date that it records, whenever it's made or read. Each order is checked to have a new copy.
- The rules about changes are checked at each change too, apart from those on a new order's fewest copies, and on a new or restored order's bookings.

## What's only tested
- That no route, including the mutations, gives away another couple's orders, or a form, an unused copy or that a copy was late even to a clerk. These tests call the routes with and without the secret, and compare. `stet test --thorough` notes that three of them can't load the typical list, since their office has a list already. The test after them does that.
- That ticking, dating and removing errands, adding, dating and removing copies, editing the list, withdrawing and starting over do what was asked, and are accepted when they should be, and that marking sets the status that was asked for. src/model.tests compares drawn steps with a plain model.
- That submitting places just one order.
- The limits of 30 errands, 20 added copies and 730 days for a copy's date, and that a couple's limit is 50 orders and no more.
- That the desk's pages join up, which is tried on drawn orders, and its search and figures.
- That restoring sends no mail, that a restored order is drawn on the desk once and in its old place, and that anyone else who tries to restore it is told the same as if there were none.
- That each refusal explains itself, who may give out roles, the tips that save a copy, the mail that says an order was turned down, and the mail that says it's ready, which is tried on drawn moves.
- That the largest order fits in a request, and that a far larger request is refused.
- That an errand gets the date that's left in its field, or else none, which is tried on drawn keys in Chromium.
- What each warning says, and which errand an order says to do last. src/model.tests reads both from the page, after drawn steps.
- Everything else on the page, including where the timeline's bars fall, that it asks a couple to check their own copies, what's printed, that tips and fields aren't covered, and that all of the plan can be scrolled to in a window as low as 400 pixels.
- That orders from before copies could be shared within a day still open, with their copies and fees. test/old_data has two that the release of that time saved.
- Stale screens, people acting at once, lost replies, crashes and dates that pass.

## Finding your way
- share/ has the types and the planner. Start at copies.stet and planner.stet, whose proof is in demand.stet.
- src/ is the server. state.stet has what's saved and its rules, access.stet says who may see what, and privacy.stet proves that the queries keep to it. own_copies.stet works out a couple's list of copies, and own_copy_rules.stet says what it has to be. restoring.stet checks whether an order can be restored, and restore_rules.stet says when it can. cautions.stet works out an order's warnings, and which errands to do last because of another order.
- site/ is the page, which starts in site/src/app.stet.

The page uses Stet's look, data table, dialogs, tabs, toasts and icons. The timeline is drawn by hand, since Stet has no part for one. An order's two or three priced lines are a plain list and not a data table, since a receipt has nothing to sort or filter. So are the copies that a couple already has, which are usually a few, in a column that's too narrow for a table.

## Putting it online
Stet's pages are experimental.

For a hosting service, run `stet release --verify --target x86_64-linux-gnu` and then `stet deploy docker`, which adds a Dockerfile and out/backup. Ship everything in out/, and give it these settings. `stet doc DEPLOY BACKUPS` has the rest.
- HOST=0.0.0.0 serves other machines, and PORT is 8080 by default. HOSTS lists the names that people call it by, separated by commas, such as notes.example.com or a router's nas.lan or nas.fritz.box. The server refuses any other, apart from an address or a local name such as localhost.
- STET_BEHIND_PROXY=https says that a proxy in front of it handles TLS. With no proxy, as on a local network, set it to `none`. Passwords and cookies then travel unencrypted.
- DATA is the folder that it saves in, which has to be on a disk that lasts. After the first start, set DATA_THERE=1, so that it won't start empty if that disk is missing. Back it up with `out/backup --from FOLDER --to NEW_FOLDER`, and never with cp.
- ADMIN_EMAIL and ADMIN_PASSWORD add an admin. Use an address that's yours, since its mail can reset the password. If no admin can sign in, a new address adds another.
- SMTP is the mail relay's HOST:PORT, and SMTP_LOGIN is user:password@HOST if it needs a login. MAIL_FROM is the sender's address, and SITE_URL is where a mail's links lead.
- TZ is the office's time zone, such as America/New_York, which decides when a date has passed, and when a wedding day has come.

Back up DATA before you upgrade from a release that didn't plan with a couple's own copies. That release won't start on what this one has saved.
