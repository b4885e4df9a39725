# Notes

## Open questions
None.

## Rules that must always hold
1. Each right in each parcel always totals exactly one, counting unresolved shares. Nothing is ever rounded.
2. A document that gives away more than its signers hold is flagged, and never creates extra ownership.
3. Half of someone's share is half of what they hold on that day, and half of the whole is one half.
4. A document changes only the shares of its own givers and receivers, in the parcels and rights that it names.
5. Every present share traces back through named documents to a root of title.
6. The list of signatures leaves out nobody who holds a share, and shows every share that nobody can sign for.
7. A row that the table shows has been saved, and a file that can't be read is never overwritten.
8. No list of signatures is silent about the death of someone to whom no document gives anything. It cites an inheritance from them too, which gets no second flag.
9. What only the form refuses never stops a file from opening, or changes its shares.
10. `u` and then `U` leave the table and the file with just the rows that they had, in the same order.
11. No signer gives more than they hold, and the receivers get exactly what the signers give.
12. The order in which signers are named changes no share, flag or claim.
13. A file from before deeds could have several signers opens with the same shares, flags and signatures.
14. A rename reaches every row that names the person, or none.
15. A rename changes nobody else's name.
16. An edited row stays where it stands if its date allows that, and otherwise moves only as far as the date requires. The other rows keep their order.
17. Adding or editing a row never puts it past one whose date leaves their order open without a warning in the form.
18. Every share that a trace says someone held is the one that the table shows after that document. The order in which signers or receivers are named changes no figure.

## Points of law
The owner has confirmed each of these.

- A share that's sold twice goes by the earlier date. Recording acts, notice and adverse possession aren't applied. The later buyer is listed as a claimant, who should sign a release.
- A share that's acquired later doesn't mend an earlier deed that gave too much, and the flag stays.
- A signer who died before a deed's date gives nothing by it, and the other signers' shares still pass. An executor's deed is entered as an inheritance.
- A share that's left to someone who has already died goes to their estate, where it stays unresolved. Nothing lapses, and heirs are never guessed.
- Spouses, life tenants, lenders and lessees sign only if a row gives them a share. The program knows about shares alone.
- A deed of `all` parcels that follows the sale of one doesn't sell it twice. It passes what its giver still holds, with no flag, and its buyer has no claim to the parcel that was sold.
- A claimant who deeds 1/2 of the whole, which is all they hold, still signs a release, as well as their buyer. Only a document that gives `all` takes a claim away.

## Deeds with several signers
- Only a deed can have several givers. None may be named twice, and at least one must be without the mark `(spouse)`. The mark is no part of a name, and only excuses holding nothing. A lone giver has no mark, so there `Mary (spouse)` is a name.
- The form refuses `(spouse)`, in any case of letters, anywhere in Receivers, even if a saved row has it. It says so ahead of any other fault in the row. What's left in a death's hidden Receivers doesn't count.
- In each right, the *pool* is what the living signers hold together just before the row. "Their share" is the pool, and a fraction of the whole is given once.
- The deed passes what it states, or the pool if that's less. Each living signer gives in proportion to what they hold. What a signer is said to give includes any part that comes back to them as a receiver.
- Where the pool is empty or too small, the deed is flagged once. That flag says "Sold twice" just if a living signer earlier gave some of that right to someone who didn't sign. A signer who had died counts as having signed, so an earlier sale to them isn't cited, though their estate is among the signatures that the deed lacked. The row's page then lists who held the rest, which it doesn't for a lone giver. The exception for a share of `all` parcels applies to the living signers together.
- A signer who had died, marked or not, is flagged by name wherever the deed would be if they had signed it alone.
- A living, unmarked signer who holds nothing in anything that the deed covers is flagged by name, with a lone giver's reason, in each right where the pool isn't the whole. In a share of `all` parcels, that's so even where the others hold nothing, and the receivers are claimants there.
- A flag on one signer never says that nothing passes. However many flags a deed has in a right, its receivers have one claim there.
- Each living signer's claims follow the deed, and leave them, as a lone giver's do.
- A deed that differs from another only in its marks is a repeat.

## Renaming a person
- Name ignores case and extra spaces, and some row has to have it as a giver or a receiver. A row counts once, however often it has the name. What's left in a death's hidden Receivers neither counts nor changes.
- New name is checked as the form checks a lone giver's. It's also refused if it has `(spouse)` anywhere, and Ctrl-N offers no such name there. Name may have it.
- Only whole names change, in Giver and Receivers. The rest of each row stays as it was typed, and the rows keep their order.
- If the table already has New name, the two are one person. Rows that had it keep their spelling, and the first spelling is the one that's shown.
- A rename is refused if a row would then name someone twice among its signers or among its receivers, and cites that row. Making the two one would change its portions or marks.
- It's also refused if it would make one row a repeat of another, and gives both numbers. Rows that were repeats already don't stop it.
- A rename is one change, even if it leaves every row as it was. `u` and `U` give the name as the table showed it, and the new one.

## Other rules
- Rows take effect in order of date. Where the dates leave that open, as with one day twice or 1938 and 1938-03-02, a new row starts last, and goes up only as far as its date requires.
- The warning about passing rows in an open order names each, whatever its parcels and people, by its reference and the number that it will have. It comes first in the preview, which goes back to its top when those rows change. It doesn't stop the save.
- A deed that's entered after its signer's death, and could be of the same date, is flagged and passes nothing of theirs until it's moved.
- A date in the future is accepted. Its row takes effect, and the list of signatures counts it.
- "The giver's share" is what they hold just before that row. So two rows that each give half of it leave a quarter.
- When a document gives too much, what the giver held still passes, and the receivers divide it by their portions.
- A share above one is accepted and flagged. A share of zero is refused, and so are portions that don't total one.
- A document with one giver is flagged in each right and parcel that it names where its giver holds nothing. But one that gives the giver's share of `all` parcels is flagged only if they hold nothing in any.
- `all` parcels means every parcel that some row names. A root of title has to name its own.
- A root of title gives a share of the whole, out of what no earlier root accounts for.
- An inheritance shows that its giver is dead from that row on. A later inheritance can pass on what's left in the estate.
- The flag on a death that matches no receiver belongs to no parcel, so its mark is red in all of them. It changes no share and makes no claimant.
- Nobody is presumed dead, however long ago they last appeared.
- Names of people and parcels ignore case and extra spaces, and are shown as they first appear. Two people with one name need something to tell them apart, such as Sr. and Jr. A name can't have a comma or a semicolon.
- A person's name is refused if it's just a number or a usual ending such as Jr., N.A. or et ux., or if part of it looks like a fraction, a percentage or a decimal. A file with such a row doesn't open, and the message gives the row to mend.
- The form and New name also refuse such an ending however its initials are spaced, as in `N. A.`, `LL C` or `J. R.`, even if a saved row has it. A file with one opens. A name that only includes the initials, such as `M. D. Hale`, is accepted.
- In a name, "and" is a word wherever no letter touches it, as in `Bob and/or Cy`. The row that's being edited counts as a saved row, so it can keep such a name.
- To find a repeated row, fields are compared as they're read. So `2/4` repeats `1/2`, and a field that the form hides doesn't count. Receivers or parcels in another order make another row, but signers don't.
- If a file already has a row twice, either can be deleted or made to differ, but the form won't save a change to just its note.
- A portion in words, as in `Mary one-third`, stays a name, and so does an unusual ending after a comma. The form lists each new name.
- Each receiver of a flagged document is a claimant. A claim follows its holder's later deeds and inheritances, and leaves them only when a document gives `all`, or more. One that gives 1/2 of the whole leaves them the claim, even if that's all they hold. The flag itself always stays.
- The list of flags gives each reason before its parcels, which are cut off if they don't fit on the screen. The row's own page, `v`, has them all.
- A trace that shows part of what the traced person gave by a document shows all that they gave by it. What a giver keeps as one of its receivers has no line.
- Under each document, a trace gives a person's share once, on the last line about them. A line on which the traced person gives is about them, and any other is about its receiver. It leaves out "making" where that would repeat the amount.
- A row's number is its place in the table, so it changes when an earlier row is added.
- `u` and `U` cite a document as the change left it, or a deleted one as it last stood. A new change forgets what could be put back, once it's saved.
- If the disk fails just as a save ends, the file may have a change that the table doesn't. The program then says so, and `r` shows what the file holds.
- If something else changes the file, saves are refused until `r` reads it again. That also forgets what could be undone or put back. If the file is gone, `r` keeps the table and saves it again.
