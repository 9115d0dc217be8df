# How Many Marriage Certificates

A marriage office's order form. A couple ticks their errands and dates them, and the app works out the fewest certificates, reusing those that get handed back. It draws which copy goes where, and points out a short delay that would save a copy. Clerks keep the list of kinds and uses, see orders by the first date needed, and mark them ready.

NOTES.md has the rules, and the questions that the brief leaves open.

## Starting it

    ADMIN_EMAIL=you@example.com ADMIN_PASSWORD=a-long-password stet run --watch

Open http://127.0.0.1:8081, sign in as that admin, go to **The list**, and press **Start from a typical list** or write your own. To try it as a couple, create an account in another browser. `stet run` prints the mail that it would send, including the code to join. Admins add clerks under **People**, and can demote or disable each other.

It needs Node 22.15 or later, and its tests need Chromium too. `stet prove` and `stet test --scripts` check it.

## What's proved
For the planner, with any errands at all:
- Every errand gets exactly one copy, of the errand's kind. No copy is out for two errands on one day, or used after it has been kept. Each copy is also checked against those rules whenever it's made or read.
- No other plan that keeps those rules has fewer copies of any kind. The planner never panics.

For submitting:
- Either every ticked errand is given the couple's date, and the kind and the days that the list has for it, or the order is refused. That those errands are then what's planned is only tested.
- The copies that are saved are the ones that the page said the couple had seen.

For every change that the server can make:
- A submitted order's contents and owner never change, and it's never removed.
- A new order is its sender's. Only a clerk marks one, and only its couple withdraws it, while it's waiting.
- Only a clerk changes the list, and every use needs a kind that's on it. Only its couple changes an order form.

For reading:
- Apart from the store's own rules and its index of statuses, two functions can look inside a saved order or form. One gives an order only to its couple or a clerk, and the other gives a form only to its couple.

The proofs take Stet's store and sign-in on trust.

## What's only tested
- That no reply gives away another couple's orders, or a form even to a clerk. These tests call the routes with and without the secret, and compare.
- That what should be allowed is, and that each refusal explains itself.
- The fees and totals, the order of the desk, the tips that save a copy, and the mail that says an order is ready.
- Everything on the page, including where the timeline's bars fall.
- Stale screens, people acting at once, lost replies, crashes and dates that pass.

## Finding your way
- share/ has the types and the planner. Start at copies.stet and planner.stet, whose proof is in demand.stet.
- src/ is the server. state.stet has what's saved and its rules, and access.stet says who may see what.
- site/ is the page, which starts in site/src/app.stet.

The page uses Stet's look, data table, dialogs, tabs, toasts and icons. The timeline is drawn by hand, since Stet has no part for one. An order's two or three priced lines are a plain list and not a data table, since a receipt has nothing to sort or filter.

## Putting it online
Stet's pages are experimental.

For a hosting service, run `stet release --verify --target x86_64-linux-gnu` and then `stet deploy docker`, which adds a Dockerfile and out/backup. Ship everything in out/, and give it these settings. `stet doc DEPLOY BACKUPS` has the rest.
- HOST=0.0.0.0 serves other machines, and PORT is 8080 by default. HOSTS lists the names that people call it by, separated by commas, such as notes.example.com or a router's nas.lan or nas.fritz.box. The server refuses any other, apart from an address or a local name such as localhost.
- STET_BEHIND_PROXY=https says that a proxy in front of it handles TLS. With no proxy, as on a local network, set it to `none`. Passwords and cookies then travel unencrypted.
- DATA is the folder that it saves in, which has to be on a disk that lasts. After the first start, set DATA_THERE=1, so that it won't start empty if that disk is missing. Back it up with `out/backup --from FOLDER --to NEW_FOLDER`, and never with cp.
- ADMIN_EMAIL and ADMIN_PASSWORD add an admin. Use an address that's yours, since its mail can reset the password. If no admin can sign in, a new address adds another.
- SMTP is the mail relay's HOST:PORT, and SMTP_LOGIN is user:password@HOST if it needs a login. MAIL_FROM is the sender's address, and SITE_URL is where a mail's links lead.
- TZ is the office's time zone, such as America/New_York, which decides when a date has passed.
