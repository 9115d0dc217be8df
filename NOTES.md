# Notes

## Open questions
- **Can a copy go out again on the day that it comes back?** We say no, since the mail may come after the counter has closed. So two errands on one day always take two copies, even if each hands its copy straight back. Saying yes would sometimes save a copy, and could leave a couple without one.
- **Can one kind stand in for another,** as a long form might for a short one? We say no: an errand gets exactly the kind that it requires.
- **Is a couple one account or two?** One, which both partners may use at once.
- **Who takes the money?** The app shows fees in dollars, and the couple pays at the counter.
- **Is 50 orders enough for one couple's account?** The brief has no limit, but without one a single account can fill the server. A couple who reach it have to ask a clerk, who can order for them.
- **Should anyone be able to join, and should a clerk be able to remove an order?** We say yes to the first and no to the second. So someone with a few hundred email addresses can still fill a 1 GB server, and disabling an account leaves its orders on the desk. The alternatives are to invite each couple (share/joining.stet), or to let clerks reject and delete orders.
- **Can a couple order before their wedding?** We say yes, if it's no later than their first errand. So a clerk may get, and mark ready, an order for a marriage that hasn't happened. Saying no would stop couples from ordering ahead.
- **Does an order number have to be unique?** We say no. It's six characters, and among 10,000 orders about three pairs share one, so a clerk has to check the names too. A longer one would make that rarer, and be harder to say.
- **Should putting a withdrawn order's errands back skip any that have been ticked again?** We say no, since both partners may need the same one. So a couple who tick Passport again and also put theirs back get two on the form, and can put back errands that they've since ordered.
- **Should a second order reuse the copies of the first?** We say no, since we can't tell whether the couple still has them. So two orders can come to more copies than one would.
- **May a clerk mark their own order?** We say yes, since an office may have just one. Saying no would have a second person see every copy that's issued.

## Rules that always hold
Copies
- No copy is planned for two errands at once.
- No copy is used again after it has been kept.
- Every errand gets exactly one copy, of the kind that it requires.
- No order has more copies of a kind than its errands need.

Orders
- The clerk makes, and the couple pays for, exactly the copies that were planned.
- A couple orders exactly what they were shown. If the list or their errands changed meanwhile, they're asked to look again.
- Nothing alters or removes a submitted order, and that includes later changes to the clerk's list. Only its status moves.
- An order is waiting, then ready, then collected. Only a clerk marks it, one step at a time, forward or back.
- Only its couple withdraws an order, and only before it's ready.
- A couple's account places at most 50 orders, counting withdrawn ones. A clerk's has no limit.

Who sees and does what
- A visitor can only sign in or join. Whoever joins is a couple.
- A couple reads the clerk's list, plans their own errands and sees their own orders. They never see anyone else's.
- A clerk keeps the list and sees every submitted order. Nobody but the couple sees or changes errands that haven't been submitted.
- An admin is a clerk who also gives out roles.
- Every use on the list needs a kind that's on the list.

## Other rules that people will notice
The order form
- It's saved as it's filled in, and follows the clerk's list until it's submitted. If the clerk removes a ticked use, or the kind that a couple's own errand needs, the couple has to remove that errand.
- An errand's date is from the office's today to 730 days ahead. An errand without such a date is left off the timeline, and stops the order.
- On the form and its review, an errand's date shows its year unless that's this year.
- A form holds up to 30 errands. A use can be on it more than once, and unticking it removes them all.
- A couple can add an errand of their own, with any kind that's on offer.
- A tip only ever moves one errand, and only to a later date. It's refused if the plan has changed since it was shown.
- Submitting takes both spouses' names and a wedding date that's no later than the first errand. It empties the form.

Orders
- To change a waiting order, its couple withdraws it and puts its errands back on the form.
- The couple is emailed once their order has stayed ready for a minute. They're only emailed again if it goes back to waiting and is then marked ready. A mail is given up if the relay rejects the address, or can't be reached for three days.
- On the desk, orders with the same first date come in the order that they were submitted. Sorting from the latest date reverses that too.
- A clerk can order certificates too.

The list
- No two kinds share a name, and nor do two uses.
- A fee is from $0 to $1,000 for each copy, and a copy is returned after 0 to 365 days.
- The typical list can only be loaded while there are no kinds.
