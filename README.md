# Who Owns the Farm

A title examiner's table of deeds and inheritances, as a full-screen terminal program. Each row is a document, and the columns show everyone's exact share after it, for one parcel's surface or minerals at a time. It flags shares that were sold twice or never passed on and breaks in the chain, traces any share back to its root, and prints whose signatures a sale would need.

```
Who Owns the Farm   Home Place minerals   4 flags                      farm.json
                                               Silas  Redbud   T. J.  Clara
  # Year Kind  Giver → receivers             ‹  Hale  Oil Co  Mercer   Hale    ›
  3 1911 Heirs Martha Hale → Amos Hale, Ruth…    1/3       ·       ·      ·
  4 1921 Deed  Silas Hale → Redbud Oil Co        1/6     1/6       ·      ·
  5 1924 Deed  Silas Hale → Amos Hale            1/6     1/6       ·      ·
! 6 1926 Deed  Silas Hale → T. J. Mercer           0     1/6     1/6      ·
```

## Running it

    stet build
    cp examples/hale-farm.json tmp/farm.json
    tmp/main tmp/farm.json

Name a file that doesn't exist to start a new table. Each change is saved to it at once, as JSON.

| Key | What it does |
|-|-|
| arrows | Choose a document and a holder |
| `p`, `m` | Show the next parcel, or switch between surface and minerals |
| `a`, `e`, `d` | Add, edit or delete a document |
| `[`, `]` | Move it up or down, where the dates leave the order open |
| `n` | Rename a person in every row |
| `u`, `U` | Take back the last change, or put it back. Each says which change, and saves |
| `f` | List the flags |
| `t` | Trace the chosen share |
| `s` | List the signatures for a sale. There, `o` quits and prints the list |
| `?`, `q` | Show every key and mark, or quit |

To send the list of signatures to a file or a printer, without opening the screen:

    tmp/main tmp/farm.json --signatures --parcel "Home Place" --rights minerals

## Entering a document
Enter goes to the next field, Ctrl-N finishes a known name, and Ctrl-S saves. The form shows what the row would do as you type, and PgDn scrolls that.

| Field | What to write |
|-|-|
| Date | `1903`, `1903-05` or `1903-05-14`: the day of signing, or of the death |
| Kind | A deed, an inheritance, a death with no known heirs, or the root of title |
| Reference | Where it's recorded |
| Giver | One person, or for a deed its signers, as in `Ann, Tom (spouse), Bob`. A document with different terms for different parcels takes a row for each |
| Receivers | `Ann, Bob` share equally. In `Mary 1/3, Ann, Bob` the last two share the rest |
| Parcels, Rights | `Home Place, Creek Forty` or `all`; and surface, minerals or both |
| Share, Of | `all`, `1/2` or `1/2 of 1/3`; and whether that's of the giver's share or of the whole |

A deed's signers give together, out of what the living ones hold, and each in proportion to their share. The form and the row's page, `v`, say how much each gives. If they fall short, the deed is flagged once, and its page lists who held the rest. A signer is flagged by name if they had died, or if they hold nothing and the others don't hold the whole. Write `(spouse)` after one who may own nothing. NOTES.md has the exact rules.

Shares stay exact, so they get longer with each deed by which several signers give a fraction of the whole. Where the same few dozen people trade by dozens of joint deeds, a share can have thousands of digits, and with a hundred such deeds the file can take over a minute to open.

The form refuses a giver or receiver with the word "and" in their name, unless a saved row already has that name. Put commas between signers or receivers, and write `&` in a firm's name. So `Bob & Cy` is one owner, even if you meant two.

It also refuses a row that's the same as another in every field but the note, ignoring case, extra spaces and the signers' order and marks, and gives that row's number. Rows that differ may share a reference. Neither refusal applies to a saved file, which opens with the rows that it has.

The mark `(spouse)` is only for signers, so the form refuses it anywhere in Receivers. It also refuses a usual ending after a comma, however its initials are spaced. Write `First Bank N. A.`, and not `First Bank, N. A.`

An older file may still have such names. It opens as it always did, with "Tom (spouse)" or "N. A." as an owner, and nothing flags them. To mend the first, press `n` and rename `Tom (spouse)` to `Tom`. To mend the second, edit each row that has it and take out the comma. A stray `(spouse)` after a comma is mended by editing too. The form won't save any other change to a row while it has such an ending, or the mark in Receivers.

A death is flagged as a break in the chain if no row, earlier or later, names that person as a receiver, and every list of signatures cites it at the top. That catches `T.J. Mercer` for `T. J. Mercer`, since names match only if they differ in nothing but case and extra spaces. It can't catch a misspelling that some row also has as a receiver: another person's name, such as `John Hale` for `John Hale Jr.`, or the same slip made twice.

A share is *unresolved* if it's still in a dead person's estate, or if no root of title accounts for it. The program does the arithmetic of shares, and not the law of any state. NOTES.md says what it assumes.

## The order of the rows
Rows take effect in order of date. An edited row stays where it stands if its new date allows that, and otherwise moves only as far as the date requires. A new row does the same, starting last.

Dates such as `1938` and `1938-03` leave the order open, and **the program can't always keep such rows in the order that you entered them.** Enter a deed of 1938-05 and then one of 1938, and a third of 1938-03 has to go ahead of both, even if the first is a stranger's deed of another parcel. That can change who owns the land. So whenever a row has to pass another whose date leaves their order open, the form says so before you save, and gives the other's reference. The warning doesn't stop the save, and isn't kept. Afterward, put the rows right with `[` and `]`.

## Renaming a person
If Ruth Hale later signs as Ruth Boyd, or a name has a slip in it, press `n`. Name starts as the chosen holder, and the form says how many rows have it. Type the New name, which may be one that the table already has: the two are then one person. Ctrl-N finishes a known name in either field, Ctrl-S saves and Esc cancels. New name can't have the mark `(spouse)` or be just an ending such as `N. A.`, though Name can.

Only whole names change, and only in Giver and Receivers. It's one change, which one `u` takes back. It's refused, with the row's number, if a row would then name someone twice among its signers or its receivers, or would become a repeat of another row. Edit or delete that row, and rename again.

## What's proved
The proofs are about the working between what you type and what you see. That a row is read as you meant it is only tested, and so is how any answer is worded and shown. The proofs don't rule out a crash or a long wait.

**Shares**
- Adding, subtracting, multiplying, dividing and comparing fractions is exact, at any size.
- Each right in each parcel that a document names has one chain of title. Its shares total exactly one after every transfer, counting unresolved shares, and none is negative.
- A document's receivers have portions that total exactly one. Those with no stated portion share the rest equally.
- No transfer takes more than its giver holds.

**What each row does**
- A document passes what it states, or all that its givers hold together if that's less. A fraction of the whole is that fraction, and a fraction of someone's share is that fraction of what they held just before the row. The givers lose that much, in proportion to what they held, and each receiver gains their portion of it.
- No signer gives more than they held, and the receivers get exactly what the signers give. The order of the signers doesn't change the shares after a deed. That it changes no flag or claim is only tested.
- A document changes no share but those of its own givers and receivers, in the parcels and rights that it names. Only its givers can lose by it.
- Someone is dead from the first death or inheritance that names them as the giver. They give nothing by a later deed.
- The amount that's worked out for each of several signers, for the form and the row's page, is what they give. Putting it beside the right name, and listing who held the rest, are only tested.
- The shares that are looked up for an earlier row are those that were held after it.

**Flags**
- A document with one giver is flagged in each right that it names where the giver holds nothing, holds less than it gives, or signed a deed after dying, and nowhere else. One that gives the giver's share of `all` parcels is excused where they hold nothing, if they hold something else that it covers.
- A deed with several signers is flagged in just the rights where the rules in NOTES.md give it a flag. How many flags it has there, whom they name and which rows they cite are only tested.
- Two of those rules depend on what someone holds in other rights: the one for `all` parcels, and the one for a signer who holds nothing. They're proved for one document at a time, and only tested for a whole table.
- The other flags are only tested: a share that was never passed on, a share with no root of title, and a death that matches no receiver.

**The order of the rows**
- No row is lost or repeated when the rows are put in order, and none comes before a row with an earlier date. Comparing two dates is only tested, and so is that moving or deleting a row keeps the others.
- A row that's added or edited takes the nearest place that its date allows, and the other rows keep their order.
- The warning about passing a row whose date leaves the order open is only tested.

**Tracing**
- Every share is exactly what the recorded transfers add up to. Each giver had received some before giving, back to a root of title.
- Each transfer belongs to a document that names its giver, its receiver, its parcel and its right.
- Each share that's worked out for a trace's "making" or "leaving" is that person's share after the whole document. Putting it on the right line is only tested. So are which transfers a trace shows, and that the order of signers or receivers changes no figure.

**Signatures**
- Every present share in what's being sold is found, once and for its holder, and no other share is.
- The claimants who are found are just those whom the rule in NOTES.md gives. A document that's flagged for its givers or for what it gives always has one, and no other document has any.
- The list has a line for each of those holders and claimants.
- Whatever is being sold, the list cites each death or inheritance of someone whom no document names as a receiver.
- The rest of the list is only tested: that it has nobody else, that each name has the right shares and claims under it, that a dead holder's heirs are asked for in their place, and the totals at the end.

**Renaming**
- A rename that goes through leaves the same number of rows, in the same order, and changes no field but Giver and Receivers. That portions, marks and spacing stay within those two is only tested.
- It's one change, and the rows from before it are kept for `u`. One that's refused, or that can't be saved, gives a reason and changes neither the table nor what can be undone or put back.
- Finding the person whose name you typed, counting their rows, and which renames are refused are only tested.

**Saving**
- The table has just the rows that were last read from the file, or saved to it with success. Turning rows into JSON and back is only tested.
- Nothing but a save writes the file. A save goes ahead only if it finds the file as the program remembers it, or with the new rows already.
- The table never gives up its rows for a file that was found to be missing.
- The rows that `u` takes back are kept for `U`.
- That the program remembers the file correctly and notices when it's missing is only tested. So is that `u` and `U` bring back the right rows, in their order.

Two rules are checked each time, and not proved:
- Reducing a fraction leaves no remainder.
- A rename reaches every row that names the person, and changes nobody else's name. Each renamed row is read again, and it's proved that the table takes the rename only if they all pass.

## What's only tested
- The holdings and flags after every row, the list of flags, and the whole list of signatures for every choice of parcels and rights are compared with a plain model, on generated histories. The final shares of 3,000 documents, with and without several signers, are compared with Python's fractions.
- Reading what's typed, what the form refuses, that fractions are shown in lowest terms, and the kind and wording of each flag.
- A rename is compared with typing the same generated history under the new name.
- That two spellings of a name become one. It's proved that respelling changes nothing else.
- The screens and keys, printing, and saving on a simulated disk, with a power cut, a full disk, an error at each step and several copies saving at once.
