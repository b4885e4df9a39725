# Notes

## Open questions
- **Should the list of signatures cite an inheritance from someone to whom no document gives anything?** It does, with the deaths, since an inheritance shows a death too and rule 8 would fail without it. The row gets no second flag.

## Rules that must always hold
1. Each right in each parcel always totals exactly one, counting unresolved shares. Nothing is ever rounded.
2. A document that gives away more than its signer holds is flagged, and never creates extra ownership.
3. Half of someone's share is half of what they hold on that day, and half of the whole is one half.
4. A document changes only the shares of its own giver and receivers, in the parcels and rights that it names.
5. Every present share traces back through named documents to a root of title.
6. The list of signatures leaves out nobody who holds a share, and shows every share that nobody can sign for.
7. A row that the table shows has been saved, and a file that can't be read is never overwritten.
8. No list of signatures is silent about the death of someone to whom no document gives anything.
9. What only the form refuses never stops a file from opening, or changes its shares.
10. `u` and then `U` leave the table and the file with just the rows that they had, in the same order.

## Points of law
The owner has confirmed each of these.

- A share that's sold twice goes by the earlier date. Recording acts, notice and adverse possession aren't applied. The later buyer is listed as a claimant, who should sign a release.
- A share that's acquired later doesn't mend an earlier deed that gave too much, and the flag stays.
- A deed dated after its signer's death passes nothing. An executor's deed is entered as an inheritance.
- A share that's left to someone who has already died goes to their estate, where it stays unresolved. Nothing lapses, and heirs are never guessed.
- Spouses, life tenants, lenders and lessees sign only if a row gives them a share. The program knows about shares alone.
- A deed of `all` parcels that follows the sale of one doesn't sell it twice. It passes what its giver still holds, with no flag, and its buyer has no claim to the parcel that was sold.
- A claimant who deeds 1/2 of the whole, which is all they hold, still signs a release, as well as their buyer. Only a document that gives `all` takes a claim away.

## Other rules
- Rows take effect in order of date. Where the dates leave that open, as with one day twice or 1938 and 1938-03-02, the row entered later goes later until it's moved. Editing a date keeps that order, unless the new date rules it out.
- A deed that's entered after its signer's death, and could be of the same date, is flagged and passes nothing until it's moved.
- A date in the future is accepted. Its row takes effect, and the list of signatures counts it.
- "The giver's share" is what they hold just before that row. So two rows that each give half of it leave a quarter.
- When a document gives too much, what the giver held still passes, and the receivers divide it by their portions.
- A share above one is accepted and flagged. A share of zero is refused, and so are portions that don't total one.
- A document is flagged in each right and parcel that it names where its giver holds nothing. But one that gives the giver's share of `all` parcels is flagged only if they hold nothing in any.
- `all` parcels means every parcel that some row names. A root of title has to name its own.
- A root of title gives a share of the whole, out of what no earlier root accounts for.
- An inheritance shows that its giver is dead from that row on. A later inheritance can pass on what's left in the estate.
- The flag on a death that matches no receiver belongs to no parcel, so its mark is red in all of them. It changes no share and makes no claimant.
- Nobody is presumed dead, however long ago they last appeared.
- Names of people and parcels ignore case and extra spaces, and are shown as they first appear. Two people with one name need something to tell them apart, such as Sr. and Jr. A name can't have a comma or a semicolon.
- A person's name is refused if it's just a number or a usual ending such as Jr., N.A. or et ux., or if part of it looks like a fraction, a percentage or a decimal. A file with such a row doesn't open, and the message gives the row to mend.
- In a name, "and" is a word wherever no letter touches it, as in `Bob and/or Cy`. The row that's being edited counts as a saved row, so it can keep such a name.
- To find a repeated row, fields are compared as they're read. So `2/4` repeats `1/2`, and a field that the form hides doesn't count. Receivers or parcels in another order make another row.
- If a file already has a row twice, either can be deleted or made to differ, but the form won't save a change to just its note.
- A portion in words, as in `Mary one-third`, stays a name, and so does an unusual ending after a comma. The form lists each new name.
- Each receiver of a flagged document is a claimant. A claim follows its holder's later deeds and inheritances, and leaves them only when a document gives `all`, or more. One that gives 1/2 of the whole leaves them the claim, even if that's all they hold. The flag itself always stays.
- The list of flags gives each reason before its parcels, which are cut off if they don't fit on the screen. The row's own page, `v`, has them all.
- A row's number is its place in the table, so it changes when an earlier row is added.
- `u` and `U` cite a document as the change left it, or a deleted one as it last stood. A new change forgets what could be put back, once it's saved.
- If the disk fails just as a save ends, the file may have a change that the table doesn't. The program then says so, and `r` shows what the file holds.
- If something else changes the file, saves are refused until `r` reads it again. That also forgets what could be undone or put back. If the file is gone, `r` keeps the table and saves it again.
