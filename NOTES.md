# Notes

There are no open questions. An order *stands* unless it's withdrawn or turned down.

## Rules that always hold
Copies
- Every errand gets exactly one copy, of the kind that it requires. No kind stands in for another.
- Across a couple's form and all their standing orders, no copy is planned for an errand while another has it, or after it has been kept. One that's returned after 0 days is free again at once, and any other on the day after it's back.
- No copy that a couple already has is planned before it's free. That's once it's back from all its errands in all standing orders, so never between them, and no sooner than any date that they gave for it.
- No order is placed with more new copies of a kind than its errands need, given the couple's own, in whatever order they were ticked. Among such plans, the first new copy is needed as late as possible.

Orders
- The clerk makes, and the couple pays for, exactly the new copies that were planned. Every order has at least one.
- A couple orders exactly what they were shown. If the plan changed meanwhile, through the clerk's list, their errands or their copies, they're asked to look again.
- An errand is never ordered for a date that its couple didn't give.
- An order records its whole plan, and books the couple's copies that it uses for as long as it stands.
- Nothing alters or removes a submitted order, whatever happens to the clerk's list or the couple's copies. Only its status moves, and it gains a reason if it's turned down.
- An order is waiting, then ready, then collected. Only a clerk marks it, one step at a time, forward or back. No waiting order becomes ready while the office's today is before its wedding date.
- Only a clerk turns an order down, only while it's waiting, and with a reason. It then stays so, and its reason and date never change.
- Only its couple withdraws an order, and only while it's waiting.
- Only its couple restores an order, and only one that they withdrew. Anyone else who tries, even a clerk, is told the same as if there were none. It's then waiting, is exactly the one that was submitted, and is on the desk once, in its old place. Restoring is refused with the reason, and changes nothing, if:
  - one of its errands is dated before the office's today, or has been put back and is in another standing order;
  - it can't have each copy wholly before, or wholly after, each other standing order's errands on that copy; or
  - it uses a copy that they can't count on.
- A couple *can't count on* one of their own copies for an errand if they've removed it, if the order that was to make it no longer stands, or if they've said that it isn't free until after that errand's date.
- A couple's account places at most 50 orders, counting those that were withdrawn or turned down. Restoring one isn't placing one. A clerk's account has no limit.

Who sees and does what
- A visitor can only sign in or join. Anyone may join, and whoever does is a couple.
- A couple reads the clerk's list, plans their own errands and sees their own orders. They never see anyone else's.
- A clerk keeps the list and sees every submitted order. An admin is a clerk who also gives out roles.
- Nobody but the couple sees or changes errands that haven't been submitted.
- Nobody but the couple sees, changes or plans with their list of copies. A clerk sees only those that a submitted order uses, marked as not to be made. A clerk is never sent that a copy is gone or late, but may guess it from the orders.
- Every use on the list needs a kind that's on the list.

## Other rules that people will notice
The order form
- A couple is one account, which both partners may use at once.
- The form is saved as it's filled in, and follows the clerk's list until it's submitted. If the clerk removes a ticked use, or the kind that a couple's own errand needs, the couple has to remove that errand.
- A form holds up to 30 errands. A use can be on it more than once, and unticking it removes them all. A couple can also add an errand of their own, with any kind that's on offer.
- An errand's date is from the office's today to 730 days ahead. An errand without such a date is left off the timeline, and stops the order.
- An errand has no date while its field is impossible or unfinished, and the field is emptied when it's left like that. A good date is saved once it's picked, typed in full or left, or after a second's pause. If the browser corrects a number as it's typed, as Chromium does a month of 13, the date is the one that the field then shows.
- An errand goes on a copy that's in the plan already if it can, and otherwise on the first of the couple's own that's free.
- A tip offers the shortest delay that saves a new copy, which may mean waiting for one of theirs. It only ever moves one errand, and only to a later date. It's refused if the plan, or a copy of theirs that it could wait for, has changed since it was shown.
- In any window at least 400 pixels high, scrolling brings each errand wholly into view with its dates, and reaches every tip, the total and the button.
- Tips stay in sight with the total. They follow the couple in a wide window that's at least 768 pixels high, and come after the timeline in a shorter one. On a phone, "See your copies" says when there's a tip, and stops following the couple while they're in a field.
- If their copies cover every errand, the form says that there's nothing to order, and offers to print the plan. Submitting is refused, and the errands stay on the form. The page and its print both say that nothing is booked.
- Submitting takes both spouses' names and a wedding date that's no later than the first errand on any copy, and may still be ahead. It empties the form.

The timeline
- It lists a copy's errands in an order in which they can be done. On the form and its review, a date shows its year unless that's this year.
- It marks the couple's own copies "Already yours", says where each came from, and leaves out those that aren't used. The bill says how many are used.
- An errand is marked "Do this last that day" if it keeps or holds its copy on a day when another errand has that copy. The other may be in the same plan, or in an order that stood when this one was planned, and those marks stay for good. On its couple's page, but not on the desk, a standing order also counts their other standing orders as they are now.

Copies that a couple already has
- The list has every copy made for their ready or collected orders, oldest first, and then those that they've added. It leaves out one that a standing order keeps. A kind that's renamed or repriced is still the same kind.
- If an order goes back to waiting, its copies leave the list. They come back with their dates and bookings when it's ready again.
- They can add up to 20 copies from elsewhere, each with a kind on offer and the date that it's free. That's today by default, may have passed, and is at most 730 days ahead. A copy that an order keeps doesn't count, and comes back even to a full list if that order stops standing.
- They can say that a copy is late, until a date up to 730 days ahead, and change or clear that. A date that's too early is saved, but never makes a copy free before its errands allow, or before the date that it was added with. It's refused if a partner has changed that date meanwhile.
- Removing a copy is for good, whatever then happens to its order.
- A standing order's page warns its couple if they can't count on a copy for an errand there that's today or later. Each reason gets a *warning*, which names the errands and goes when the reason does.

Orders
- Fees are in dollars, and the couple pays at the counter.
- An order's number is six characters, and two orders may share one.
- To change a waiting order, its couple withdraws it and puts its errands back on the form. They can do the same with the errands of one that was turned down. That only skips those that are still on the form from being put back before, so one that has been ticked afresh is then there twice.
- Restoring an order takes the errands that were put back from it off the form, even if they've been changed. The rest stay, including one that has been ticked afresh.
- Marking, turning down and restoring are refused if the order has moved since the person saw it, even if it has moved back. They're told that it has changed and to look again, and not who moved it. A clerk is told instead if it's now withdrawn or turned down.
- Until its wedding day, a waiting order shows the clerks the wedding date in place of "Mark ready", and tells its couple that their copies can't be made before then. Its badge says "Waiting for the wedding".
- A clerk turns an order down from its page, before the wedding or after. The reason is up to 300 characters, and can't be blank. Its couple and the clerks see the reason and the date.
- A clerk can order certificates too, and may mark or turn down their own order.

The desk
- Each status has a tray. The figures are for the waiting orders alone, and count only new copies.
- An order is first needed on the date of its first errand on a new copy. Orders with the same first date come in the order that they were submitted, and sorting from the latest date reverses that too.

Mail about an order
- The couple is emailed once their order has stayed ready for a minute. They're only emailed again if it goes back to waiting and is then marked ready.
- If it's turned down, they get one email, at once, which links to the order and leaves out the reason. Nothing else about an order sends mail.
- A mail is given up if the relay rejects the address, or can't be reached for three days.

The list
- No two kinds share a name, and nor do two uses.
- A fee is from $0 to $1,000 for each copy, and a copy is returned after 0 to 365 days.
- The typical list can only be loaded while there are no kinds.
