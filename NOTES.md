# Notes

## Open questions
- **May a clerk guess that a copy is gone or late?** They're never sent that, or the date. But they see every order, so they could notice that a later one has a new copy where an earlier one's would have done. We take that to be allowed, since hiding it would mean changing the plan.

## Rules that always hold
Copies
- No copy is planned for an errand while another has it. One that's returned after 0 days is free again at once, and any other on the day after it's back.
- No copy is used again after it has been kept.
- Both of those hold across a couple's form and all their standing orders. An order stands unless it's withdrawn or turned down.
- No copy that a couple already has is planned before it's free. It's free once it's back from all its errands in all standing orders, and no sooner than any date that they gave for it. It's never fitted between those errands.
- A restored order books the couple's copies again, so it has to take its turn with each: wholly before or wholly after each other standing order's errands on it, and no sooner than any date that they gave for it. The copy mustn't have been removed, or come from an order that no longer stands.
- Every errand gets exactly one copy, of the kind that it requires. No kind stands in for another.
- No order has more new copies of a kind than its errands need, given the couple's own, in whatever order they were ticked. Among such plans, the first new copy is needed as late as possible. An order from before one of these rules keeps the copies and fees that it was submitted with.

Orders
- The clerk makes, and the couple pays for, exactly the new copies that were planned. Every order has at least one.
- A couple orders exactly what they were shown. If the plan changed meanwhile, through the clerk's list, their errands or their copies, they're asked to look again.
- An errand is never ordered for a date that its couple didn't give.
- An order records its whole plan, and books the couple's copies that it uses for as long as it stands.
- Nothing alters or removes a submitted order, and that includes later changes to the clerk's list or the couple's copies. Only its status moves, and it gains a reason if it's turned down. A warning or a mark on its page never alters its copies, dates or fees.
- An order is waiting, then ready, then collected. Only a clerk marks it, one step at a time, forward or back.
- No waiting order becomes ready while the office's today is before its wedding date. No other step waits for the wedding.
- Only its couple withdraws an order, and only while it's waiting.
- Only its couple restores an order, and only one that they withdrew. It's then waiting, is exactly the one that was submitted, and is on the desk once.
- Only a clerk turns an order down, only while it's waiting, and with a reason. It then stays so, and its reason and date never change.
- A couple's account places at most 50 orders, counting those that were withdrawn or turned down. Restoring one isn't placing one. A clerk's account has no limit.

Who sees and does what
- A visitor can only sign in or join. Anyone may join, and whoever does is a couple.
- A couple reads the clerk's list, plans their own errands and sees their own orders. They never see anyone else's.
- A clerk keeps the list and sees every submitted order. Nobody but the couple sees or changes errands that haven't been submitted.
- Nobody else sees, changes or plans with a couple's list of copies. Clerks see only those that a submitted order uses, marked as not to be made.
- Nobody else, not even a clerk, learns that a couple has removed a copy or said that it's late.
- An admin is a clerk who also gives out roles.
- Every use on the list needs a kind that's on the list.

## Other rules that people will notice
The order form
- A couple is one account, which both partners may use at once.
- It's saved as it's filled in, and follows the clerk's list until it's submitted. If the clerk removes a ticked use, or the kind that a couple's own errand needs, the couple has to remove that errand.
- An errand's date is from the office's today to 730 days ahead. An errand without such a date is left off the timeline, and stops the order.
- An errand has no date while its field is impossible or unfinished, and the field is emptied when it's left like that. A good date is saved once it's picked, typed in full or left, or after a second's pause. If the browser corrects a number as it's typed, as Chromium does a month of 13, the date is the one that the field then shows.
- On the form and its review, an errand's date shows its year unless that's this year.
- A form holds up to 30 errands. A use can be on it more than once, and unticking it removes them all.
- A couple can add an errand of their own, with any kind that's on offer.
- The timeline lists a copy's errands in an order in which they can be done. If one keeps or holds the copy, and shares its day with others on that copy, even in an order that stood when it was planned, it's marked to be done last that day.
- The timeline marks the couple's own copies "Already yours", says where each came from, and leaves out those that aren't used. The bill says how many are used.
- An errand goes on a copy that's in the plan already if it can, and otherwise on the first of theirs that's free.
- A tip offers the shortest delay that saves a new copy, which may mean waiting for one of theirs. It only ever moves one errand, and only to a later date. It's refused if the plan, or a copy of theirs that it could wait for, has changed since it was shown.
- In any window at least 400 pixels high, scrolling brings each errand wholly into view with its dates, and reaches every tip, the total and the button.
- Tips stay in sight with the total. They follow the couple in a wide window that's at least 768 pixels high, and come after the timeline in a shorter one. On a phone, "See your copies" says when there's a tip, and stops following the couple while they're in a field.
- If their copies cover every errand, the form says that there's nothing to order, and offers to print the plan. Submitting is refused, the errands stay on the form, and nothing is booked, which the page and its print both say.
- Whenever the form or its review plans with a couple's own copies, it asks them to check that they'll have those, and to remove any that's gone or say that it's late. That changes no plan or fee.
- Submitting takes both spouses' names and a wedding date that's no later than the first errand on any copy, and may still be ahead. It empties the form.

Copies that a couple already has
- The list has every copy made for their ready or collected orders, oldest first, and then those that they've added. It leaves out one that a standing order keeps, or whose kind has been removed. A kind that's renamed or repriced is still the same kind.
- A clerk's account has a list too. The form warns them that a copy on it may be another couple's.
- If an order goes back to waiting, its copies leave the list. They come back with their dates and bookings when it's ready again.
- They can add up to 20 copies from elsewhere, each with a kind on offer and the date that it's free. That's today by default, may have passed, and is at most 730 days ahead. A copy that an order keeps doesn't count, and comes back even to a full list if that order stops standing.
- They can say that a copy is late, until a date up to 730 days ahead, and change or clear that. A date that's too early is saved, but never makes a copy free before its errands allow, or before the date that it was added with. It's refused if a partner has changed that date meanwhile.
- Removing a copy is for good, whatever then happens to its order.

Orders
- Fees are in dollars, and the couple pays at the counter.
- An order is first needed on the date of its first errand on a new copy. The desk sorts by that, and counts only new copies.
- An order's number is six characters, and two orders may share one.
- To change a waiting order, its couple withdraws it and puts its errands back on the form. They can do the same with the errands of one that was turned down.
- Putting errands back only skips those that are still on the form from putting them back before. One that has been ticked afresh is then there twice.
- A standing order's page warns its couple of each "Already yours" copy that has an errand there today or later, if the order that was to make it is withdrawn or turned down, if they've removed it, or if they've said that it isn't free until after that errand's date. Each reason gets a warning, which names the errands and goes when the reason does. An order that has only gone back to waiting is no reason. There's no mail, and nothing shows on the desk.
- On its couple's page, a standing order's errand that keeps or holds a copy is also marked to be done last if another of their standing orders has that copy that day, whichever was placed or restored first. The desk only has the marks that the order was planned with.
- A restored order keeps its number, plan, fees, date of submission and place on the desk, whatever has happened to the clerk's list. Restoring sends no mail, and the order can be withdrawn again.
- Restoring takes the errands that were put back from that order off the form, even if they've been changed. The rest stay, including one that has been ticked afresh.
- Restoring is refused, with the reason, if any of the order's errands is dated before the office's today, or has been put back and is in another standing order. So it is if the order can't have the couple's copies again, by the rule above, though an order that has only gone back to waiting doesn't stop it. It may have a copy before an order that was placed meanwhile. If the order has moved since the couple saw it, even if it has moved back or a partner has just restored it, they're asked to look again. A refusal changes nothing.
- Anyone else who tries to restore an order, even a clerk, is told the same as if there were none.
- Until its wedding day, a waiting order shows the clerks the wedding date in place of "Mark ready", and tells its couple that their copies can't be made before then. Its badge says "Waiting for the wedding". It keeps its place on the desk, and counts in the figures.
- A clerk turns an order down from its page, before the wedding or after. The reason is up to 300 characters, and can't be blank.
- Marking or turning down is refused if the order has moved since the clerk saw it, even if it has moved back. Unless it's now withdrawn or turned down, they're told that it has changed and to look again, and not who moved it.
- An order that's turned down has a tray of its own, and isn't in the figures for waiting orders. Its couple and the clerks see the reason and the date. The couple gets one email, at once, which links to the order and leaves out the reason.
- The couple is emailed once their order has stayed ready for a minute. They're only emailed again if it goes back to waiting and is then marked ready.
- A mail about an order is given up if the relay rejects the address, or can't be reached for three days.
- On the desk, orders with the same first date come in the order that they were submitted. Sorting from the latest date reverses that too.
- A clerk can order certificates too, and may mark or turn down their own order.

The list
- No two kinds share a name, and nor do two uses.
- A fee is from $0 to $1,000 for each copy, and a copy is returned after 0 to 365 days.
- The typical list can only be loaded while there are no kinds.
