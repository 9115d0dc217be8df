# Notes

## Open questions
- **Can a copy go out again on the day that it comes back?** We say no, since the mail may come after the counter has closed. So two errands on one day always take two copies, even if each hands its copy straight back. Saying yes would sometimes save a copy, and could leave a couple without one.
- **Can one kind stand in for another,** as a long form might for a short one? We say no: an errand gets exactly the kind that it requires.
- **Is a couple one account or two?** One, which both partners may use at once.
- **Who takes the money?** The app shows fees in dollars, and the couple pays at the counter.

## Rules that always hold
Copies
- No copy is planned for two errands at once.
- No copy is used again after it has been kept.
- Every errand gets exactly one copy, of the kind that it requires.
- No order has more copies of a kind than its errands need.

Orders
- A couple orders exactly what they were shown. If the list or their errands changed meanwhile, they're asked to look again.
- Nothing alters or removes a submitted order, and that includes later changes to the clerk's list. Only its status moves.
- Only a clerk marks an order ready or collected. Only its couple withdraws it, and only before it's ready.

Who sees and does what
- A visitor can only sign in or join. Whoever joins is a couple.
- A couple reads the clerk's list, plans their own errands and sees their own orders. They never see anyone else's.
- A clerk keeps the list and sees every submitted order. Nobody but the couple sees or changes errands that haven't been submitted.
- An admin is a clerk who also gives out roles.
- Every use on the list needs a kind that's on the list.
