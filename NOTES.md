# Notes

## Open questions
The spec is silent on these points of law. Each has been decided as follows, and the owner should confirm it.

- **Who wins when a share is sold twice?** The earlier date. Recording acts, notice and adverse possession aren't applied. The later buyer is listed as a claimant, who should sign a release.
- **Does a share that's acquired later mend an earlier deed that gave too much?** No. After-acquired title isn't applied, and the flag stays.
- **What does a deed dated after its signer's death pass?** Nothing. An executor's deed is entered as an inheritance.
- **Who gets a share that's left to someone who has already died?** That person's estate, where it stays unresolved. Nothing lapses, and heirs are never guessed.
- **Do spouses, life tenants, lenders or lessees sign?** Only if a row gives them a share. The program knows about shares alone.

## Rules that must always hold
1. Each right in each parcel always totals exactly one, counting unresolved shares. Nothing is ever rounded.
2. A document that gives away more than its signer holds is flagged, and never creates extra ownership.
3. Half of someone's share is half of what they hold on that day, and half of the whole is one half.
4. A document changes only the shares of its own giver and receivers, in the parcels and rights that it names.
5. Every present share traces back through named documents to a root of title.
6. The list of signatures leaves out nobody who holds a share, and shows every share that nobody can sign for.
7. A row that the table shows has been saved, and a file that can't be read is never overwritten.
