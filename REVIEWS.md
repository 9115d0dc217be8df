# Reviews

## January 9, 2027, at 78d5714
This looked where the review below didn't. There are two small bugs, both on the order form's page. I found no wrong plan or bill, no lost data and no leak. The cases use the typical list, and today is January 9, 2027, unless they say otherwise.

### What I tried
All of it was on the built server, in Chromium, with a mail relay of my own, apart from one scene for the first question below.
- **Accounts:** joining with an invited, a taken or an unusual address, a clerk inviting an invited admin again, demoting and disabling someone who has a page open, a password changed during a partner's review, and Back after signing out.
- **Mail:** a relay that defers one address and rejects another among good ones, and a restart within the minute's wait. The others each came once, and a deferred one came five minutes later.
- **Upgrades:** orders and an unsent mail saved by the builds of 4bc85e5 and 55fcf95, then restoring those orders, and submitting from a tab left open across the upgrade.
- **The form:** a minute offline, quick ticks on a slow connection, a partner changing the date that has the focus, typing in "Whose?" or a dialog while changes arrive, other time zones for the browser and the office, and short windows.
- **The desk and the list:** emptying the last page, sorting and going Back, a new order arriving under the pointer, searching in other scripts, two clerks editing one use, odd names and days, typing carried from one order to the next, and a clerk's account with 1,500 orders.

### Bug 1: in a short window, the tips and the bill cover the form's timeline
- **Input:** a page area of 1093 × 500, which is a 1366 × 768 laptop at 125%. Add a Standard copy from elsewhere. Tick Social Security card for January 11, Passport for the 16th, Green card petition for the 18th, Military spouse benefits for the 21st, Visa for another country for the 23rd, and Registering the marriage abroad for the 28th.
- **Right answer:** the couple can read which copy goes where, by scrolling if need be. SPEC.md says that the app draws that timeline, and the tips ask them to change it.
- **What it did:** the three tips and the bill stayed over it, and left a strip of at most **36 pixels**, however the page or the column was scrolled. None of the six errands fitted in that with its name and its dates. The strip is 62 pixels without the added copy, and 109 with it at 1280 × 585. The review's timeline can be read.

### Bug 2: "Clear the date" is refused once part of the date has been deleted
- **Input:** say that a copy is late until February 8. Press "It's late" again, press Backspace, which empties only the month, and then press "Clear the date".
- **Right answer:** the date is cleared. NOTES.md says that they can "change or clear that", and the button has no use for what's in the field.
- **What it did:** each press got "Please enter a valid value. The field is incomplete or has an invalid date.", and the copy stayed "Free from Feb 8, as you said". The button does work on a whole date, even one that's too far ahead.

### For the owner to decide
These are besides the seven below. None breaks a rule in NOTES.md, but each could hurt someone. I saw them all, and the worst come first.

1. **A copy that's made late is taken to be back on time.** On March 1, a couple orders Social Security card for March 3, which holds a copy for 14 days. The order is only made ready and collected on March 12, so the copy can't be back from that errand before March 26. Their list says "Free from Mar 18", and Passport for March 19 goes on it, with "nothing to order". They can say that it's late, but nothing asks them to. Should an order that's ready after an errand's date warn them?
2. **A tip can go against the clerk's advice.** Tick Social Security card for January 11, and Driver's license for the 14th. The tip offers to move the card to the 14th, and save $15. The form then says both "Do this before other name changes" and "Do this last that day" of that errand, and puts the license first. Should a clerk be able to keep a use out of the tips?
3. **Nobody in the office sees that a couple wasn't told.** If the relay answers the ready mail with "552 mailbox full", it's given up after one try, even though the mailbox works again seconds later. Only the server's log says so, and the order's page on the desk doesn't. The couple was told "We'll email you when it's ready", and may wait past their errand.
4. **Removing a kind takes its copies off every couple's list, with no warning to anyone.** A couple has collected an Apostille, which is free from February 12. The clerk removes that kind and its uses, is asked only "Remove Apostille?", and then adds it again. The copy doesn't come back, and Registering the marriage abroad for March 10 gets a new one, for $55.

## January 9, 2027, at ab5dd70
There's one small bug, and none that I could find in restoring an order. The cases below use the typical list, and begin on March 1, 2027.

### What I tried
- **On the built server:** about 3,000 random steps on orders and copies, some from three callers at once, with a check of my own for clashes, bills and altered orders. Then a kill and a restart, a stranger at an order's address, inviting an address that has joined, extreme dates and page numbers, and a desk of 4,200 orders. That was complete and in order, and a page took about 10 ms.
- **In Chromium:** double clicks, Undo, retyping dates on a slow connection, odd fees, searching for names with accents, a partner or a clerk acting during a review or a dialog, two accounts in one browser, 30 errands with 20 copies, a phone's width and the printed plan.
- **In scenes:** a desk and a form left open past midnight, and the gaps that README.md and NOTES.md name.

### Bug: a date that's refused still moves the errand, to a day that nobody chose
- **Input:** Passport is saved for March 8. In Chromium, click the month in its date field, type `04312027` a key at a time, and click elsewhere.
- **Right answer:** there's no April 31, so the errand should keep March 8, or be left with no date and stop the order. SPEC.md has the couple give each date, and NOTES.md says that an errand without a good one "is left off the timeline, and stops the order".
- **What it did:** it saved **April 3**, and March 8 was lost. A notice said that the date was invalid, but not that another had been saved. The field still read 04/31/2027, while the timeline had April 3. "Review and order" stayed on, and the order went through as first needed on April 3.
- **Likewise,** typing `060128` for June 1, 2028 got "Enter the year in full", but saved June 1, **2027**, which could also be ordered. A field that starts empty saves nothing, which is right.

### For the owner to decide
Each of these is as NOTES.md has it, but could hurt someone. I saw them all, and the worst come first.

1. **A copy that has gone is offered again, after a plan with nothing to order.** A couple adds a Standard copy, and ticks House deed for March 3. They're told that their copy covers it, and the deed office keeps it. On March 4 their list says "Free today". Once they've removed the past errand, they can order Green card petition along with Bank account for March 10, which goes on that copy as "Already yours". It's the same if the copy is away for Passport until April 14. SPEC.md says that no copy is used after it's kept, or for two errands at once, and nothing tells them to remove it or say that it's late. Should such a plan book its copies, or should the form ask?
2. **So is one whose order ends after the errand's day.** They order House deed for March 3 on their own copy, and Green card petition for April 9. On March 5 they withdraw the order, or it's turned down. The copy is "Free today", and Passport for March 10 goes on it, with "nothing to order". Should they be asked whether they still have it?
3. **After a restore, neither order says which errand to do last.** They order House deed for March 10 on their own copy, and withdraw. They order Bank account for March 10 on the same copy, and restore the first order. (Each order has a Green card petition too.) Neither timeline says "Do this last that day", so if they go to the deed office first, they have no copy for the bank. NOTES.md's third question has this for the order that was placed meanwhile, but it happens to the restored one too.
4. **An errand can be ordered twice with no warning.** They withdraw an order for Passport, put the errand back, and order it again. Restoring the first order is rightly refused, but "Put its errands back on the form" is beside that button, and still works. Submitting leaves two waiting orders for the one errand, at $15 each.
5. **An order still counts on a copy that will never be made.** A second order books a ready order's copy, and the clerk then sends the first back and turns it down. The second still says "Already yours", and tells the clerk "not to be made". Nor does it change if the couple says that the copy is late. The owner has settled that the order isn't altered, but should its page warn them?
6. **A couple can pay for a copy while theirs is at home.** Their collected order has one copy, for Bank account in 5 days and Passport in 200. Driver's license in 30 days, which hands it straight back, gets a new $15 copy, since nothing is fitted between booked errands.
7. **A clerk who orders at the counter isn't warned on the last screen.** Once one couple's order is ready on the clerk's account, the next couple's Passport goes on that copy, at no charge. The form warns of this, but the review only says "Already yours".
