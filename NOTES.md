# Notes

## Open questions
- **May a clerk turn down their own order?** The ticket refuses a call from the order's own couple, and lets a clerk mark their own order. We say yes, as with marking. Saying no would leave them to withdraw it.

## Rules that always hold
Copies
- No copy is planned for an errand while another has it. One that's returned after 0 days is free again at once, and any other on the day after it's back.
- No copy is used again after it has been kept.
- Every errand gets exactly one copy, of the kind that it requires. No kind stands in for another.
- No order has more copies of a kind than its errands need, in whatever order they were ticked. An order from before copies could be shared within a day keeps the copies and fees that it was submitted with.

Orders
- The clerk makes, and the couple pays for, exactly the copies that were planned.
- A couple orders exactly what they were shown. If the list or their errands changed meanwhile, they're asked to look again.
- Nothing alters or removes a submitted order, and that includes later changes to the clerk's list. Only its status moves, and it gains a reason if it's turned down.
- An order is waiting, then ready, then collected. Only a clerk marks it, one step at a time, forward or back.
- No waiting order becomes ready while the office's today is before its wedding date. No other step waits for the wedding.
- Only its couple withdraws an order, and only while it's waiting.
- Only a clerk turns an order down, only while it's waiting, and with a reason. It then stays so, and its reason and date never change.
- A couple's account places at most 50 orders, counting those that were withdrawn or turned down. A clerk's has no limit.

Who sees and does what
- A visitor can only sign in or join. Anyone may join, and whoever does is a couple.
- A couple reads the clerk's list, plans their own errands and sees their own orders. They never see anyone else's.
- A clerk keeps the list and sees every submitted order. Nobody but the couple sees or changes errands that haven't been submitted.
- An admin is a clerk who also gives out roles.
- Every use on the list needs a kind that's on the list.

## Other rules that people will notice
The order form
- A couple is one account, which both partners may use at once.
- It's saved as it's filled in, and follows the clerk's list until it's submitted. If the clerk removes a ticked use, or the kind that a couple's own errand needs, the couple has to remove that errand.
- An errand's date is from the office's today to 730 days ahead. An errand without such a date is left off the timeline, and stops the order.
- On the form and its review, an errand's date shows its year unless that's this year.
- A form holds up to 30 errands. A use can be on it more than once, and unticking it removes them all.
- A couple can add an errand of their own, with any kind that's on offer.
- The timeline lists a copy's errands in an order in which they can be done. If one keeps or holds the copy, and shares its day with others on that copy, it's marked to be done last that day.
- A tip offers the shortest delay that saves a copy. It only ever moves one errand, and only to a later date. It's refused if the plan has changed since it was shown.
- Submitting takes both spouses' names and a wedding date that's no later than the first errand, and may still be ahead. It empties the form.
- A second order doesn't reuse the first's copies.

Orders
- Fees are in dollars, and the couple pays at the counter.
- An order's number is six characters, and two orders may share one.
- To change a waiting order, its couple withdraws it and puts its errands back on the form. They can do the same with the errands of one that was turned down.
- Putting errands back only skips those that are still on the form from putting them back before. One that has been ticked afresh is then there twice.
- Until its wedding day, a waiting order shows the clerks the wedding date in place of "Mark ready", and tells its couple that their copies can't be made before then. It keeps its place on the desk, and counts in the figures.
- A clerk turns an order down from its page, before the wedding or after. The reason is up to 300 characters, and can't be blank. It's refused if the order has moved since the clerk saw it, even if it has moved back.
- An order that's turned down has a tray of its own, and isn't in the figures for waiting orders. Its couple and the clerks see the reason and the date. The couple gets one email, at once, which links to the order and leaves out the reason.
- The couple is emailed once their order has stayed ready for a minute. They're only emailed again if it goes back to waiting and is then marked ready.
- A mail about an order is given up if the relay rejects the address, or can't be reached for three days.
- On the desk, orders with the same first date come in the order that they were submitted. Sorting from the latest date reverses that too.
- A clerk can order certificates too, and may mark their own order.

The list
- No two kinds share a name, and nor do two uses.
- A fee is from $0 to $1,000 for each copy, and a copy is returned after 0 to 365 days.
- The typical list can only be loaded while there are no kinds.
