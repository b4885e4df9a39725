# Reviews

## 2027-01-09, after renaming was added
I read the code and its claims, and ran the built program in a terminal. I tried:
- renames with odd spaces, case, portions and marks, into a name that the table has, refused, undone and put back
- editing dates that tie, traces of shares that come back to a giver, pasting, and a table with only a death
- a file that's cut short, empty, removed, piped in, reached through a link, or changed by a second copy
- 3,000 documents that oversell a share or follow a broken chain, which took under a second
- 9,000 random actions on screens from 20x6 to 160x40, with no panic and no file that wouldn't open again

Below, each root is dated 1900, and each row covers the surface and minerals in Farm. A deed gives all the giver's share unless it says otherwise.

### Bugs, worst first

**1. Editing a date so that it ties with a later row puts it behind that row, and changes who owns the land.**
- Input: a root to Ann. Add a deed of 1925 by which Ann gives 1/2 of her share to Bob, and then one of 1926 by which she gives 1/2 of her share to Cy. Edit the first deed's date to 1926.
- Right answer: Bob keeps 1/2 and Cy 1/4. Bob's deed was entered first and stood first, and the new date allows that. NOTES.md says that "the row entered later goes later until it's moved. Editing a date keeps that order, unless the new date rules it out."
- What it did: the deeds changed places, and Cy holds 1/2 and Bob 1/4. Nothing is flagged, and nothing says that the row moved.
- Likewise, Ann deeds all to Bob on 1926-03-02 and to Cy on 1926-03-09. Shortening the first date to 1926-03 gives Cy the farm, and flags Bob's deed as sold twice.

**2. A receiver typed with "(spouse)" becomes another person, whose share a joint deed leaves behind with no flag.**
- Input: a root to Bob. In the form, add a deed of 1920 from Bob to `Ann, Tom (spouse)`, and one of 1950 from `Ann, Tom (spouse)` to Eve. The program itself offers that Giver: type `Ann, To` and press Ctrl-N.
- Right answer: Eve holds the whole, since both owners signed under the very names by which they received. NOTES.md says that the mark "is no part of a name", and excepts only a lone giver. Refusing or flagging one of the rows would do too.
- What it did: Eve holds 1/2, and the list of signatures has Eve and "Tom (spouse)" as owners of 1/2 each. Nothing is flagged. The only signs are "New to the table: Tom, Eve" and "Tom gives nothing", which a spouse who owns nothing also gets.
- Renaming Tom to Thomas then says that one row has the name, and changes only the deed of 1950.

**3. A trace gives shares that nobody held after the document that it cites.**
- Input: a root to `Ann, Bob`, a deed of 1920 from `Bob, Ann` to `Ann, Cy`, and a deed of 1930 from Ann to Eve. Trace Eve's share.
- Right answer: Ann holds 1/2 after #2, as the table shows, in whichever order the signers are named.
- What it did: #2 reads "Bob → Ann: 1/4 of the whole, making 3/4", and has no other line. Then all of Ann's share passes to Eve as 1/2, so 1/4 seems to be unaccounted for. With the signers `Ann, Bob` it says "making 1/2".
- Likewise with one giver: a root to Ann, a deed of 1920 from Ann to `Bob, Cy`, and one of 1930 from Bob to Ann. In Ann's trace, #2 reads only "Ann → Bob: 1/2 of the whole, leaving 1/2", though it left her nothing. With the receivers `Cy, Bob` it shows both, and "leaving 0".

### Known gaps, for the owner to decide
README.md or NOTES.md allows each of these. I tried them, and each could hurt an examiner.

- **Joint deeds get slow much sooner than README.md says.** It speaks of a few dozen people and a hundred deeds. Take a root to six heirs, where each pair in turn (1 and 2, 2 and 3, and so on around) sells 1/64 of the whole to a new buyer. After 20 deeds a share takes over 1,000 characters. After 35, each key in the form takes half a second. The list of signatures takes 11 s after 40 deeds and 44 s after 43, and I stopped it after 70 s with 50. The digits come from the rule that signers give in proportion.
- **Words after a comma become an owner.** A root to `Ann Hale, a single woman` gives 1/2 to "a single woman", and `Ann, Bob, as joint tenants` gives each of three 1/3. `Ann, Tom, (spouse)` gives 1/3 to "(spouse)", though Giver refuses that. Nothing is flagged.
- **A portion in words is a name.** `Mary one-third` and `Mary 1-3` each take an equal share. The form does list them as new names.
- **A deed entered twice passes twice if its receivers are in another order.** Ann gives 1/2 of her share to `Bob, Cy`, and again to `Cy, Bob` with the same date and reference. She's left with 1/4, and nothing is flagged.
- **The mark hides a misspelled owner.** After a root to `Ann, Tom`, a deed from `Ann, Thom (spouse)` passes 1/2 with no flag, and Tom is still asked to sign.
- **A death under another receiver's name isn't noticed.** John Hale deeds all to John Hale Jr., whose death is then typed as John Hale's. The list asks the dead man to sign.
- **A joint deed can cover a parcel that one signer has sold, with no flag.** Ann and Bob own North and South, and Ann sells her half of North to Max. Their deed of "North, South" to Eve isn't flagged, as Ann's alone would be. The shares are right.
- **A date in the future counts today.** A deed typed as 2950 for 1950 is accepted with no warning, and goes after every other row.
