# Notes

## Open questions
None.

## Rules that must always hold
1. Each right in each parcel always totals exactly one, counting unresolved shares. Nothing is ever rounded.
2. A document that gives away more than its signers hold is flagged, and never creates extra ownership. No signer gives more than they hold, and the receivers get exactly what the signers give.
3. Half of someone's share is half of what they hold just before that row, and half of the whole is one half.
4. A document changes only the shares of its own givers and receivers, in the parcels and rights that it names.
5. The order in which signers are named changes no share, flag or claim.
6. Every present share traces back through named documents to a root of title. Every share that a trace says someone held is the one that the table shows after that document, and the order of signers or receivers changes no figure.
7. The list of signatures leaves out nobody who holds a share, and shows every share that nobody can sign for.
8. No list of signatures is silent about the death of someone to whom no document gives anything. It cites an inheritance from them too, which gets no second flag.
9. Rows take effect in order of date. An edited row starts where it stands and a new one starts last, and either moves only as far as its date requires. The other rows keep their order. It never passes one whose date leaves their order open without a warning in the form.
10. A rename reaches every row that names the person, or none, and changes nobody else's name.
11. A row that the table shows has been saved, and a file that can't be read is never overwritten.
12. `u` and then `U` leave the table and the file with just the rows that they had, in the same order.
13. What only the form or a rename refuses never stops a file from opening, or changes its shares. A file from before deeds could have several signers opens with the same shares, flags and signatures.

## Points of law
The owner has confirmed each of these.

- A share that's sold twice goes by the earlier date. Recording acts, notice and adverse possession aren't applied. The later buyer is listed as a claimant, who should sign a release.
- A share that's acquired later doesn't mend an earlier deed that gave too much, and the flag stays.
- A signer who died before a deed's date gives nothing by it, and the other signers' shares still pass. An executor's deed is entered as an inheritance.
- A share that's left to someone who has already died goes to their estate, where it stays unresolved. Nothing lapses, and heirs are never guessed.
- Spouses, life tenants, lenders and lessees sign only if a row gives them a share. The program knows about shares alone.
- A deed of `all` parcels that follows the sale of one doesn't sell it twice. It passes what its giver still holds, with no flag, and its buyer has no claim to the parcel that was sold.
- A claim leaves its holder only by a document that gives `all`, or more. So a claimant who deeds 1/2 of the whole, which is all they hold, still signs a release, as well as their buyer.

## Shares, flags and claims
- A root of title gives a share of the whole, out of what no earlier root accounts for. It has to name its parcels. In any other row, `all` means every parcel that some row names.
- A share above one is accepted and flagged. A share of zero is refused, and so are portions that don't total one.
- Nobody is presumed dead, however long ago they last appeared. A later inheritance can pass on what's left in an estate.
- A deed that stands after its signer's death, and could be of the same date, is flagged and passes nothing of theirs until it's moved.
- The flag on a death that matches no receiver belongs to no parcel, so its mark is red in all of them. It changes no share and makes no claimant. Lists of signatures cite it at the top.
- Each receiver of a flagged document has one claim in each right where it's flagged, however many flags it has there. A claim follows its holder's later inheritances, and the deeds that they sign while alive, alone or with others. The flag itself always stays.

## Deeds with several signers
- Only a deed can have several givers, and none may be named twice.
- In each right, the *pool* is what the living signers hold together just before the row. "Their share" is the pool, and a fraction of the whole is given once. What a signer is said to give includes any part that comes back to them as a receiver.
- Where the pool is empty or too small, the deed is flagged once. That flag says "Sold twice" just if a living signer earlier gave some of that right to someone who didn't sign. A signer who had died counts as having signed, so an earlier sale to them isn't cited, though their estate is among the signatures that the deed lacked. The row's page lists those, which it doesn't for a lone giver. The exception for a share of `all` parcels applies to the living signers together.
- A signer who had died is flagged by name wherever the deed would be if they had signed it alone.
- A living, unmarked signer who holds nothing in anything that the deed covers is flagged by name, with a lone giver's reason, in each right where the pool isn't the whole. In a share of `all` parcels, that's so even where the others hold nothing, and the receivers are claimants there.
- A flag on one signer never says that nothing passes.

## Names, and what's refused
- **Spelling.** Names of people and parcels ignore case and extra spaces, and are shown as they first appear. Two people with one name need something to tell them apart, such as Sr. and Jr. A name can't have a comma or a semicolon.
- **What can't be read.** A person's name is refused if it's just a number or a usual ending such as Jr., N.A. or et ux., or if part of it looks like a fraction, a percentage or a decimal. A file with such a row doesn't open, and the message gives the row to mend. The next four rules refuse things only in the form and in a rename.
- **The mark of a spouse.** Among several signers, `(spouse)` in any case of letters is no part of a name, and excuses holding nothing but not having died. At least one signer must be without it, even in a file. A lone giver has no mark, so there `Mary (spouse)` is a name. It's refused anywhere in Receivers or New name, even if a saved row has it, and Ctrl-N doesn't offer such a name there. A rename's Name may have it.
- **Spaced endings.** A usual ending is refused however its initials are spaced, as in `N. A.`, `LL C` or `J. R.`, even if a saved row has it. A name that only includes the initials, such as `M. D. Hale`, is accepted.
- **"And".** A name with that word is refused, unless a saved row has the name, counting the row that's being edited. It's a word wherever no letter touches it, as in `Bob and/or Cy`.
- **Repeats.** A row can't be the same as another in every field but the note, and the refusal gives the other's number. Fields are compared as they're read, so `2/4` repeats `1/2`, and case, extra spaces and the signers' order and marks don't count. Rows that differ may share a reference. A rename that would make a new repeat is refused with both numbers, but one that's in the file already doesn't stop it. Either row of that one can be deleted or made to differ, but the form won't save a change to just its note.
- **Which refusal comes first.** The form reports the mark in Receivers, then the first field that can't be read, then a repeat, and then a spaced ending or "and", name by name. It won't save any other change to an older row that has the mark in Receivers, or a spaced ending.
- **Hidden fields.** What's left in a field that the form hides, such as a death's Receivers, counts for nothing, and a rename doesn't change it.

## Renaming a person
- Some row has to have Name as a giver or a receiver. The form says how many do, and a row counts once, however often it has the name. New name has to be one person.
- Only whole names change. Rows that already had New name keep their spelling.
- A rename is refused if a row would then name someone twice among its signers or among its receivers, and cites that row. Making the two one would change its portions or marks.
- A rename is a change even if it leaves every row as it was.

## The screens and the file
- A row's number is its place in the table, so it changes when an earlier row is added.
- The warning about an open order names each row that's passed, whatever its parcels and people, by its reference and the number that it will have. It comes first in the preview, which goes back to its top when those rows change. It doesn't stop the save.
- The list of flags gives each reason before its parcels, which are cut off if they don't fit on the screen. The row's own page, `v`, has them all.
- A trace that shows part of what the traced person gave by a document shows all that they gave by it. What a giver keeps as one of its receivers has no line.
- Under each document, a trace gives a person's share once, on the last line about them. A line on which the traced person gives is about them, and any other is about its receiver. It leaves out "making" where that would repeat the amount.
- `u` and `U` say which change they made. They cite a document as the change left it, or a deleted one as it last stood. For a rename they give the name as the table showed it, and the new one. A new change forgets what could be put back, once it's saved.
- If the disk fails just as a save ends, the file may have a change that the table doesn't. The program then says so, and `r` shows what the file holds.
- If the file is gone, `r` keeps the table and saves it again.
