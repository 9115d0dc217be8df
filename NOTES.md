# Notes

## Open questions
- **Can a copy go out again on the day that it comes back?** We say no, since the mail may come after the counter has closed. So two errands on one day always take two copies, even if each hands its copy straight back. Saying yes would sometimes save a copy, and could leave a couple without one.
- **Can one kind stand in for another,** as a long form might for a short one? We say no: an errand gets exactly the kind that it requires.
- **Is a couple one account or two?** One, which both partners may use at once.
- **Who takes the money?** The app shows fees in dollars, and the couple pays at the counter.

## Rules that always hold
Copies
- No copy is planned for two errands at once.
- No copy is used again after it has been kept.
- Every errand gets exactly one copy, of the kind that it requires.
- No order has more copies of a kind than its errands need.

Orders
- The clerk makes, and the couple pays for, exactly the copies that were planned.
- A couple orders exactly what they were shown. If the list or their errands changed meanwhile, they're asked to look again.
- Nothing alters or removes a submitted order, and that includes later changes to the clerk's list. Only its status moves.
- An order is waiting, then ready, then collected. Only a clerk marks it, one step at a time, forward or back.
- Only its couple withdraws an order, and only before it's ready.
- A couple's account places at most 50 orders, counting withdrawn ones. A clerk's has no limit.

Who sees and does what
- A visitor can only sign in or join. Whoever joins is a couple.
- A couple reads the clerk's list, plans their own errands and sees their own orders. They never see anyone else's.
- A clerk keeps the list and sees every submitted order. Nobody but the couple sees or changes errands that haven't been submitted.
- An admin is a clerk who also gives out roles.
- Every use on the list needs a kind that's on the list.

## Other rules that people will notice
The order form
- It's saved as it's filled in, and follows the clerk's list until it's submitted. If the clerk removes a ticked use, or the kind that a couple's own errand needs, the couple has to remove that errand.
- An errand's date is from the office's today to 730 days ahead. An errand without such a date is left off the timeline, and stops the order.
- On the form and its review, a date shows its year unless that's this year.
- A form holds up to 30 errands. A use can be on it more than once, and unticking it removes them all.
- A couple can add an errand of their own, with any kind that's on offer.
- A tip only ever moves one errand, and only to a later date. It's refused if the plan has changed since it was shown.
- Submitting takes both spouses' names and a wedding date that's no later than the first errand. It empties the form.

Orders
- Each order is planned by itself, so it doesn't reuse the copies of an earlier one.
- To change a waiting order, its couple withdraws it and puts its errands back on the form.
- The couple is emailed once their order has stayed ready for a minute. They're only emailed again if it goes back to waiting and is then marked ready.
- On the desk, orders with the same first date come in the order that they were submitted. Sorting from the latest date reverses that too.
- A clerk can order certificates too, and can mark their own order.

The list
- No two kinds share a name, and nor do two uses.
- A fee is from $0 to $1,000 for each copy, and a copy is returned after 0 to 365 days.
- The typical list can only be loaded while there are no kinds.
