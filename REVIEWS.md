# Reviews

## January 9, 2027, at ab5dd70
There's one small bug, and none that I could find in restoring an order. The cases below use the typical list, and begin on March 1, 2027.

### What I tried
- **On the built server:** about 3,000 random steps on orders and copies, some from three callers at once, with a check of my own for clashes, bills and altered orders. Then a kill and a restart, a stranger at an order's address, inviting an address that has joined, extreme dates and page numbers, and a desk of 4,200 orders. That was complete and in order, and a page took about 10 ms.
- **In Chromium:** double clicks, Undo, retyping dates on a slow connection, odd fees, searching for names with accents, a partner or a clerk acting during a review or a dialog, two accounts in one browser, 30 errands with 20 copies, a phone's width and the printed plan.
- **In scenes:** a desk and a form left open past midnight, and the gaps that README.md and NOTES.md name.

### Bug: a date that's refused still moves the errand, to a day that nobody chose
- **Input:** Passport is saved for March 8. In Chromium, click the month in its date field, type `04312027` a key at a time, and click elsewhere.
- **Right answer:** there's no April 31, so the errand should keep March 8, or be left with no date and stop the order. SPEC.md has the couple give each date, and NOTES.md says that an errand without a good one "is left off the timeline, and stops the order".
- **What it did:** it saved **April 3**, and March 8 was lost. A notice said that the date was invalid, but not that another had been saved. The field still read 04/31/2027, while the timeline had April 3. "Review and order" stayed on, and the order went through as first needed on April 3.
- **Likewise,** typing `060128` for June 1, 2028 got "Enter the year in full", but saved June 1, **2027**, which could also be ordered. A field that starts empty saves nothing, which is right.

### For the owner to decide
Each of these is as NOTES.md has it, but could hurt someone. I saw them all, and the worst come first.

1. **A copy that has gone is offered again, after a plan with nothing to order.** A couple adds a Standard copy, and ticks House deed for March 3. They're told that their copy covers it, and the deed office keeps it. On March 4 their list says "Free today". Once they've removed the past errand, they can order Green card petition along with Bank account for March 10, which goes on that copy as "Already yours". It's the same if the copy is away for Passport until April 14. SPEC.md says that no copy is used after it's kept, or for two errands at once, and nothing tells them to remove it or say that it's late. Should such a plan book its copies, or should the form ask?
2. **So is one whose order ends after the errand's day.** They order House deed for March 3 on their own copy, and Green card petition for April 9. On March 5 they withdraw the order, or it's turned down. The copy is "Free today", and Passport for March 10 goes on it, with "nothing to order". Should they be asked whether they still have it?
3. **After a restore, neither order says which errand to do last.** They order House deed for March 10 on their own copy, and withdraw. They order Bank account for March 10 on the same copy, and restore the first order. (Each order has a Green card petition too.) Neither timeline says "Do this last that day", so if they go to the deed office first, they have no copy for the bank. NOTES.md's third question has this for the order that was placed meanwhile, but it happens to the restored one too.
4. **An errand can be ordered twice with no warning.** They withdraw an order for Passport, put the errand back, and order it again. Restoring the first order is rightly refused, but "Put its errands back on the form" is beside that button, and still works. Submitting leaves two waiting orders for the one errand, at $15 each.
5. **An order still counts on a copy that will never be made.** A second order books a ready order's copy, and the clerk then sends the first back and turns it down. The second still says "Already yours", and tells the clerk "not to be made". Nor does it change if the couple says that the copy is late. The owner has settled that the order isn't altered, but should its page warn them?
6. **A couple can pay for a copy while theirs is at home.** Their collected order has one copy, for Bank account in 5 days and Passport in 200. Driver's license in 30 days, which hands it straight back, gets a new $15 copy, since nothing is fitted between booked errands.
7. **A clerk who orders at the counter isn't warned on the last screen.** Once one couple's order is ready on the clerk's account, the next couple's Passport goes on that copy, at no charge. The form warns of this, but the review only says "Already yours".
