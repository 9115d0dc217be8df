# How Many Marriage Certificates

This is a marriage office's order form. Newlyweds need certificates for errands such as a passport or a bank account, and many of those hand the copy back. So a couple ticks their errands and dates them, and the app works out the fewest copies to buy, counting any that they already have. It draws which copy goes where, and points out a short delay that would save one.

Clerks keep the list of kinds of certificate and their uses. They see orders by the first date needed, and mark each one ready or turn it down. Until then, a couple can withdraw their order, and restore it later. An order's page warns them if a copy that it counts on is gone, late or won't be made. NOTES.md has the exact rules.

## Try it
You need Stet, and Node 22.15 or later. Start the server in this folder. It saves in data/, which this example expects not to exist yet.

    ADMIN_EMAIL=admin@example.com ADMIN_PASSWORD=a-long-password stet run

1. **Open the office.** Go to http://127.0.0.1:8080, and sign in with that address and password. Go to **The list**, and press **Start from a typical list**.
2. **Join as a couple.** Open the same address in a private window, and press **Create an account**. Give ann@example.com, a name and a long password, and press **Join**. The server prints its mail instead of sending it, so copy the code from your terminal, and press **Join** again.
3. **Tick four errands, and date them.** Make Driver's license tomorrow, Bank account in two days, and both Passport and Green card petition in three.
4. **Read the plan.** The first two errands hand their copy straight back, so it can go on to the passport office. The petition needs another kind.

   | Copy | Its errands | Fee |
   |-|-|-|
   | Copy 1, Standard | Driver's license, Bank account, Passport | $15.00 |
   | Copy 2, Extended | Green card petition | $35.00 |
   | 2 copies for 4 errands | | $50.00 |

5. **Order it.** Press **Review and order**. Give the names Ann Lee and Sam Roy, with yesterday as the wedding date, and press **Submit the order**. Its page says "Being prepared".
6. **Mark it ready.** In the first window, go to **Desk**, and press **Mark ready** beside Ann Lee & Sam Roy. The couple's page now says "Ready to collect", and a minute later the server prints their email.

An admin adds more clerks under **People**, and admins can demote or disable each other.

## Limits
- The app only knows where a copy goes from orders that stand, which are those that aren't withdrawn or turned down. A copy that's handed over for any other plan is offered again as free, until the couple removes it or says that it's late. So the form and its review ask them to check whenever a plan uses one of their copies.
- A copy that's made after its errand's date is still taken to be back on the planned day.
- A tip may go against the clerk's advice.
- A mail that meets a full mailbox isn't tried again, and the desk doesn't show that.
- Removing a kind takes its copies off every couple's list for good.
- A withdrawn order's errands can be put back and ordered more than once.
- A clerk who orders at the counter is warned that a copy may be another couple's on the form, but not on its review.

## What's proved
`stet prove` shows that these hold for every input.

Plans and fees
- Every errand gets exactly one copy, of the kind that it needs. No copy goes out while another errand has it, after it has been kept, or before it's free.
- No other such plan has fewer new copies, or needs its first new one later. The bill is one fee for each new copy.
- The form shows such a plan, and an order has the one that the page says the couple saw. Both go by the clerk's list, the couple's dates and their own copies. A complete form that needs a new copy is accepted, up to the account's limit on orders.
- A couple's list of their own copies has each that was made for their ready or collected orders, or that they've added, unless it's removed, kept or of a kind that has gone. It has the first day that each is free. Saving what they add, date and remove is only tested.

Orders
- A submitted order's contents never change, and it's never removed.
- Only a clerk changes the list, marks an order or turns it down. Only its couple withdraws or restores an order, or changes their form or their copies.
- Marking never makes a waiting order ready before its wedding day. A clerk's step that the rules allow is accepted, if the order hasn't moved since they saw it.
- A withdrawn order that hasn't moved is restored just when NOTES.md allows, and then clashes with none of the couple's other standing orders. That an errand keeps its id when it's put back on the form, which this relies on, is only tested.
- A standing order's warnings name just the errands that are still to come, and whose copies the couple can't count on. The reason that a warning or a refusal gives is only tested.

Who sees what
- A couple is sent all of their own orders, with the right status, bill and first date. Nothing that they read depends on anyone else's orders, form or copies.
- The desk's pages are cut from all the orders with one status, by first date needed. Changing a form, or what a couple has said about their copies, changes nothing there.

### Where the proofs stop
- They take Stet's store and sign-in on trust, along with the office's date for today. They take a couple to be one account.
- They're about what the server is sent and what it answers, and not about the page. They don't say how long a call takes, and only the planner is proved never to panic. The proof that a restore is accepted assumes a form of at most 30 errands.
- Apart from the warnings, they're about copies as they were when an order was placed or restored. An order that an earlier release saved may have more copies than it would get today, or be ready before its wedding.
- The proof of privacy covers the ten queries in src/privacy.stet. It leaves out replies to changes, the list of people and mail.

## What's only tested
`stet test --scripts` runs the tests, which need Chromium. Take anything that isn't listed above as unproved. These are the main things that the tests check.
- Editing a form, a couple's copies and the clerk's list does what was asked, and so do withdrawing and marking. Random steps are compared with a plain model.
- No route gives away another couple's orders. Nor does one give a clerk a couple's form, their unused copies or a late copy's date.
- The page shows the right things, including the timeline, the tips, what each warning says and which errand to do last. So does the example above.
- The mails, the roles, the desk's search and figures, and the limits on how many and how far ahead all follow NOTES.md.
- The app copes with stale screens, people acting at once, lost replies, crashes and an earlier release's data.

A few rules aren't proved, but are checked on every change, which is refused if it would break one. No two kinds or uses share a name, only a clerk sets someone else's name, and an order has a reason just when it's turned down.

## Finding your way
- share/ has the types, the planner and the other rules that both the server and the page use. Start at copies.stet and planner.stet.
- src/ is the server. Start at state.stet, which has what's saved, and access.stet, which says who may see it. The scenes that test the server and the page together are here too.
- site/ is the page, which starts in site/src/app.stet.

AGENTS.md says what to know before you change anything. `stet run --watch` takes each edit as you make it, and serves the page at http://127.0.0.1:8081.

The page uses Stet's look, data table, dialogs, tabs, toasts and icons. The timeline is drawn by hand, since Stet has no part for one. An order's priced lines and a couple's own copies are plain lists and not data tables, since they're a few rows in a narrow column, with nothing to sort or filter.

## Putting it online
Stet's pages are experimental.

For a hosting service, run `stet release --verify --target x86_64-linux-gnu` and then `stet deploy docker`, which adds a Dockerfile and out/backup. Ship everything in out/, and give it these settings. `stet doc DEPLOY BACKUPS` has the rest.
- HOST=0.0.0.0 serves other machines, and PORT is 8080 by default. HOSTS lists the names that people call it by, separated by commas, such as notes.example.com or a router's nas.lan or nas.fritz.box. The server refuses any other, apart from an address or a local name such as localhost.
- STET_BEHIND_PROXY=https says that a proxy in front of it handles TLS. With no proxy, as on a local network, set it to `none`. Passwords and cookies then travel unencrypted.
- DATA is the folder that it saves in, which has to be on a disk that lasts. After the first start, set DATA_THERE=1, so that it won't start empty if that disk is missing. Back it up with `out/backup --from FOLDER --to NEW_FOLDER`, and never with cp.
- ADMIN_EMAIL and ADMIN_PASSWORD add an admin. Use an address that's yours, since its mail can reset the password. If no admin can sign in, a new address adds another.
- SMTP is the mail relay's HOST:PORT, and SMTP_LOGIN is user:password@HOST if it needs a login. MAIL_FROM is the sender's address, and SITE_URL is where a mail's links lead.
- TZ is the office's time zone, such as America/New_York, which decides when a date has passed, and when a wedding day has come.

Back up DATA before you upgrade from a release that didn't plan with a couple's own copies. That release won't start on what this one has saved.
