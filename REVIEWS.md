# Reviews
Each review describes the program as it was then. The first one's three bugs and the second one's bugs 1 and 2 have since been dealt with, as README.md describes, and Receivers now refuses `(spouse)` after a comma. The second one's bug 3 and the other gaps still stand.

## 2027-01-09, after renaming was added
I read the code and its claims, and ran the built program in a terminal. I tried:
- renames with odd spaces, case, portions and marks, into a name that the table has, refused, undone and put back
- editing dates that tie, traces of shares that come back to a giver, pasting, and a table with only a death
- a file that's cut short, empty, removed, piped in, reached through a link, or changed by a second copy
- 3,000 documents that oversell a share or follow a broken chain, which took under a second
- 9,000 random actions on screens from 20x6 to 160x40, with no panic and no file that wouldn't open again

Below, each root is dated 1900, and each row covers the surface and minerals in Farm. A deed gives all the giver's share unless it says otherwise.

### Bugs, worst first

**1. Editing a date so that it ties with a later row puts it behind that row, and changes who owns the land.**
- Input: a root to Ann. Add a deed of 1925 by which Ann gives 1/2 of her share to Bob, and then one of 1926 by which she gives 1/2 of her share to Cy. Edit the first deed's date to 1926.
- Right answer: Bob keeps 1/2 and Cy 1/4. Bob's deed was entered first and stood first, and the new date allows that. NOTES.md says that "the row entered later goes later until it's moved. Editing a date keeps that order, unless the new date rules it out."
- What it did: the deeds changed places, and Cy holds 1/2 and Bob 1/4. Nothing is flagged, and nothing says that the row moved.
- Likewise, Ann deeds all to Bob on 1926-03-02 and to Cy on 1926-03-09. Shortening the first date to 1926-03 gives Cy the farm, and flags Bob's deed as sold twice.

**2. A receiver typed with "(spouse)" becomes another person, whose share a joint deed leaves behind with no flag.**
- Input: a root to Bob. In the form, add a deed of 1920 from Bob to `Ann, Tom (spouse)`, and one of 1950 from `Ann, Tom (spouse)` to Eve. The program itself offers that Giver: type `Ann, To` and press Ctrl-N.
- Right answer: Eve holds the whole, since both owners signed under the very names by which they received. NOTES.md says that the mark "is no part of a name", and excepts only a lone giver. Refusing or flagging one of the rows would do too.
- What it did: Eve holds 1/2, and the list of signatures has Eve and "Tom (spouse)" as owners of 1/2 each. Nothing is flagged. The only signs are "New to the table: Tom, Eve" and "Tom gives nothing", which a spouse who owns nothing also gets.
- Renaming Tom to Thomas then says that one row has the name, and changes only the deed of 1950.

**3. A trace gives shares that nobody held after the document that it cites.**
- Input: a root to `Ann, Bob`, a deed of 1920 from `Bob, Ann` to `Ann, Cy`, and a deed of 1930 from Ann to Eve. Trace Eve's share.
- Right answer: Ann holds 1/2 after #2, as the table shows, in whichever order the signers are named.
- What it did: #2 reads "Bob → Ann: 1/4 of the whole, making 3/4", and has no other line. Then all of Ann's share passes to Eve as 1/2, so 1/4 seems to be unaccounted for. With the signers `Ann, Bob` it says "making 1/2".
- Likewise with one giver: a root to Ann, a deed of 1920 from Ann to `Bob, Cy`, and one of 1930 from Bob to Ann. In Ann's trace, #2 reads only "Ann → Bob: 1/2 of the whole, leaving 1/2", though it left her nothing. With the receivers `Cy, Bob` it shows both, and "leaving 0".

### Known gaps, for the owner to decide
README.md or NOTES.md allows each of these. I tried them, and each could hurt an examiner.

- **Joint deeds get slow much sooner than README.md says.** It speaks of a few dozen people and a hundred deeds. Take a root to six heirs, where each pair in turn (1 and 2, 2 and 3, and so on around) sells 1/64 of the whole to a new buyer. After 20 deeds a share takes over 1,000 characters. After 35, each key in the form takes half a second. The list of signatures takes 11 s after 40 deeds and 44 s after 43, and I stopped it after 70 s with 50. The digits come from the rule that signers give in proportion.
- **Words after a comma become an owner.** A root to `Ann Hale, a single woman` gives 1/2 to "a single woman", and `Ann, Bob, as joint tenants` gives each of three 1/3. `Ann, Tom, (spouse)` gives 1/3 to "(spouse)", though Giver refuses that. Nothing is flagged.
- **A portion in words is a name.** `Mary one-third` and `Mary 1-3` each take an equal share. The form does list them as new names.
- **A deed entered twice passes twice if its receivers are in another order.** Ann gives 1/2 of her share to `Bob, Cy`, and again to `Cy, Bob` with the same date and reference. She's left with 1/4, and nothing is flagged.
- **The mark hides a misspelled owner.** After a root to `Ann, Tom`, a deed from `Ann, Thom (spouse)` passes 1/2 with no flag, and Tom is still asked to sign.
- **A death under another receiver's name isn't noticed.** John Hale deeds all to John Hale Jr., whose death is then typed as John Hale's. The list asks the dead man to sign.
- **A joint deed can cover a parcel that one signer has sold, with no flag.** Ann and Bob own North and South, and Ann sells her half of North to Max. Their deed of "North, South" to Eve isn't flagged, as Ann's alone would be. The shares are right.
- **A date in the future counts today.** A deed typed as 2950 for 1950 is accepted with no warning, and goes after every other row.

## 2027-01-09, a second look
I read the code, and ran the built program in a terminal, looking where the review above didn't. The code hasn't changed since, so its three bugs still stand. I tried:
- adding rows whose dates are a mix of years and months, a share left to the dead, a release, and wills of `all` parcels
- endings, dates and stray marks in names, commas in parcels, and odd shares and dates
- files with repeated, unknown, null or missing fields, a missing folder, a file's permissions, and the command's options
- short and narrow screens, resizing, Ctrl-Z, keys typed ahead, keys under a dialog, and a page with 200 heirs
- family histories of up to 3,000 documents in 10 parcels, and 1,000 in 80, and deeds with 200 signers. No list of signatures took more than about a second. With 1,000 documents in 80 parcels, each key in the form takes 0.2 s

I saw no panic and no damaged file. The inputs below have the same defaults as those above.

### Bugs, worst first

**1. A deed of another parcel, between other people, changes who owns the farm.**
- Input: a root to Ann, and a root of Creek to Zed. In the form, add a deed of 1938-05 of Creek from Zed to Max. Then add one of 1938 by which Ann gives 1/2 of her share of Farm to Bob, and last one of 1938-03 by which she gives 1/2 of her share to Cy.
- Right answer: Bob holds 1/2 and Cy 1/4, as they do without Zed's deed. The dates leave Ann's two deeds open, and NOTES.md says that then "the row entered later goes later until it's moved". No order keeps that rule for all three rows, but only Ann's two bear on each other. A warning would do too.
- What it did: Cy's deed went ahead of Bob's, so Cy holds 1/2 and Bob 1/4. Nothing is flagged. No row was edited, so this isn't bug 1 above.

**2. An ending with a space between its initials becomes an owner.**
- Input: a root to Ann. In the form, add a deed of 1920 from Ann to `First Bank, N. A.`
- Right answer: it's refused, as `First Bank, N.A.` is. NOTES.md names that very ending, and lets only an unusual one through.
- What it did: it saved the row, and "First Bank" and "N. A." hold 1/2 each, with no flag. A file with `Acme, L. L. C.` or `John Hale, M. D.` opens the same way, with two owners to sign.

**3. On a screen of fewer than 17 rows, the form takes keys in fields that it doesn't show.**
- Input: a root to Ann, on a screen of 80x12, such as an editor's terminal pane. Press `e`, and Down until the focus is past Receivers.
- Right answer: the chosen field is in view, or the program says that the screen is too small. The table and the pages scroll at that size.
- What it did: the form stays on its first five fields, with none marked as chosen. At 80x15 a deed's Of is hidden, and Right there turns half of the giver's share into half of the whole. Only the one line of preview shows it.

### Known gaps, for the owner to decide
README.md or NOTES.md allows each of these, or doesn't say. I tried them, and each could hurt an examiner.

- **`r` forgets what could be undone, even if the file hasn't changed.** Delete a row, and press `r`, which is between `e` and `t`. `u` then says that there's nothing to undo, and the row is gone for good.
- **The list of signatures can be out of date with no warning.** Open a root to Ann, and let something else add her deed to Eve to the file. `s` still lists Ann as the owner of the whole. Only a save notices the change, and the row that was typed for it has to be typed again after `r`.
- **A will of `all` parcels by someone who had sold out makes claimants on strangers' land.** Ann has a root to North, and Zed to South. Ann deeds North to Bob, and later leaves her share of `all` to Cy. A sale of South then asks for Cy's release, though Ann never had anything to do with it.
- **A share left to the dead is flagged on another row.** After a root to `Ann, Bob`, Bob leaves all to Cy in 1920, and Ann leaves all to Bob in 1930. The form says "Bob gets 1/2" with no warning, and that row has no mark. "Never passed on" is on the row of 1920, which passed all that he had. Enter on the flag chooses Cy's column, where `t` traces Cy's share.
- **A comma splits a legal description into parcels.** A root and a deed of `Lots 1, 2, Block A` make the parcels "Lots 1", "2" and "Block A", with no flag. With roots of `NE 1/4, Sec. 12` and `NW 1/4, Sec. 12`, the second is flagged, and its receiver is a claimant to "Sec. 12".
- **A date at the end of a name is a portion.** `Hale Trust 6/1998, Eve` gives "Hale Trust" 1/333 and Eve 332/333, with no flag. And `Ann, Bob, & Cy` gives 1/3 to "& Cy".
- **A row in the file that has no `share` gives everything.** It opens as `all`, though the form refuses an empty Share. That takes an edit by hand.
- **`--rights surface --rights minerals` lists only the minerals,** though `--parcel` may be repeated. The heading says so, but the owner of the surface is left out.
