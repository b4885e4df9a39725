# Who Owns the Farm

This is a full-screen terminal program for a title examiner who has to find out who owns a piece of land. You enter one row for each deed, inheritance or death, and it works out everyone's exact share of the surface and of the minerals in each parcel. It flags breaks in the chain of title, and shares that were sold twice or never passed on. It traces any share back to its root, and prints whose signatures a sale would need.

## Trying it
Build the program, and open a copy of the example, which follows one farm through four generations:

    stet build
    cp examples/hale-farm.json tmp/farm.json
    tmp/main tmp/farm.json

Press `m` for the minerals, then Home, and then Down five times. Each row is a document, and each column is one holder's share after it. A `!` marks a flag, and a `†` a share in an estate. The panel explains the chosen row. On a screen of 80 by 24, it looks like this:

```
Who Owns the Farm   Home Place minerals   4 flags                      farm.json
                                               Elias  Martha  Amos  Ruth
  # Year Kind  Giver → receivers             ‹  Hale    Hale  Hale  Boyd       ›
  1 1871 Root  United States → Elias Hale          1       ·     ·     ·
  2 1902 Heirs Elias Hale → Martha Hale, Amo…      0     1/3   2/9   2/9
  3 1911 Heirs Martha Hale → Amos Hale, Ruth…      ·       0   1/3   1/3
  4 1921 Deed  Silas Hale → Redbud Oil Co          ·       ·   1/3   1/3
  5 1924 Deed  Silas Hale → Amos Hale              ·       ·   1/3   1/3
! 6 1926 Deed  Silas Hale → T. J. Mercer           ·       ·   1/3   1/3
! 7 1938 Death Silas Hale                          ·       ·   1/3   1/3
  8 1947 Heirs Amos Hale → Clara Hale, Walte…      ·       ·     0   1/3
! 9 1953 Heirs Ruth Boyd → June Boyd               ·       ·     ·  †1/3
 10 1961 Deed  Walter Hale → Clara Hale            ·       ·     ·  †1/3
!11 1974 Deed  Harold Boyd → Dale Kemp             ·       ·     ·  †1/3
╭ #6 Deed, 1926-01-08, Book 38 p. 203 (v shows all) ───────────────────────────╮
│Silas Hale gives 1/4 of the whole of the minerals in Home Place to T. J.      │
│Mercer.                                                                       │
│! Home Place minerals. Sold twice: Silas Hale gives 1/4 of the whole, but had │
│only 1/6 left after #4. Only that passes.                                     │
│Home Place minerals. Total 1: Amos Hale 1/3, Ruth Boyd 1/3, Redbud Oil Co 1/6,│
│T. J. Mercer 1/6                                                              │
│                                                                              │
╰──────────────────────────────────────────────────────────────────────────────╯
a add  e edit  p parcel  m minerals  t trace  f flags  s signers  ? help  q quit
```

Press `q` to quit. This command lists who would have to sign a sale of those minerals, without opening the screen:

    tmp/main tmp/farm.json --signatures --parcel "Home Place" --rights minerals

It prints:

```
Signatures for a sale of the minerals in Home Place

Owners who must sign
  [ ] Ben Hale
      Home Place minerals: 1/9
  [ ] Lucy Hale
      Home Place minerals: 1/18
  [ ] Nora Diaz
      Home Place minerals: 1/9
  [ ] Peter Hale
      Home Place minerals: 1/18
  [ ] Redbud Oil Co
      Home Place minerals: 1/6
  [ ] T. J. Mercer
      Home Place minerals: 1/6
      Home Place minerals: a claim under #6 Deed, 1926-01-08, Book 38 p. 203

Unresolved shares, which nobody can sign for yet
  [?] The heirs of Ruth Boyd (see #9 Inheritance, 1953-08-21, Probate 1372)
      Home Place minerals: 1/3

What the owners can convey
  Home Place minerals: 2/3 of the whole
```

A share is *unresolved* if it's still in a dead person's estate, or if no root of title accounts for it. Someone who received by a flagged document has a *claim*, and should sign a release. Without `--parcel` and `--rights`, the list is for everything. Those two options only go with `--signatures`.

## Examining a title
To start a new table, name a file that doesn't exist. Each change is saved to it at once, as JSON.

| Key | What it does |
|-|-|
| Arrows | Choose a document and a holder. PgUp and PgDn move by ten rows. |
| `p`, `P`, `m` | Show the next or the previous parcel, or switch between surface and minerals. |
| `a`, `e`, `d` | Add, edit or delete a document. |
| `[`, `]` | Move it up or down, where the dates leave the order open. |
| `n` | Rename a person in every row. |
| `u`, `U` | Take back the last change, or put it back. |
| `v`, `t`, `f` | Show the whole row, trace the chosen share, or list the flags. |
| `s` | List the signatures for a sale. There, `o` quits and prints the list. |
| `r` | Read the file again. |
| `?`, `q` | Show every key and mark, or quit. |

Press `a`, and enter the root of title first, which is the patent or earliest deed that you take as good. Then add the other documents. They take effect in order of date, whenever you enter them. In the form, Enter goes to the next field, Ctrl-N finishes a known name, Ctrl-S saves and Esc cancels. As you type, the form shows what the row would do or why it would be refused, and PgDn scrolls that.

| Field | What to write |
|-|-|
| Date | Write the day of signing or of the death, as `1903`, `1903-05` or `1903-05-14`. |
| Kind | Choose a deed, an inheritance, a death with no known heirs, or the root of title. |
| Reference | Say where it's recorded. |
| Giver | Name one person, or all of a deed's signers, as in `Ann, Tom (spouse), Bob`. The mark `(spouse)` is for a signer who may own nothing. |
| Receivers | `Ann, Bob` share equally. In `Mary 1/3, Ann, Bob` the last two share the rest. |
| Parcels, Rights | Write `Home Place, Creek Forty` or `all`, and choose the surface, the minerals or both. A document with different terms for different parcels takes a row for each. |
| Share, Of | Write `all`, `1/2` or `1/2 of 1/3`, and choose whether that's of the giver's share or of the whole. |

Commas part people, so write `First Bank N. A.` with none, and write `&` for "and" in a firm's name. A deed's signers give together, each in proportion to their share. The form and the row's page say how much each gives, and who held the rest if they fall short.

If Ruth Hale later signs as Ruth Boyd, or a name has a slip in it, press `n`. That form takes the same keys, and its Name starts as the chosen holder. If the table already has the New name, the two become one person.

NOTES.md has the exact rules, including the points of law and all that the form refuses.

## Limits
The program does the arithmetic of shares, and not the law of any state. Nothing below is flagged unless it says so.

**What you type can be misread.** The form lists each name that's new to the table, so check that list.
- A comma splits a legal description such as `Lots 1, 2, Block A` into three parcels. In `Ann Hale, a single woman`, it makes an owner of "a single woman", since only the usual endings are refused.
- A date after a receiver is a portion, so `Hale Trust 6/1998, Eve` gives the trust 1/333. A portion in words, as in `Mary one-third`, is part of the name.
- `Bob & Cy` is one owner, even if you meant two.
- A date in the future, such as 2950 for 1950, is accepted, and its row counts today.
- An older file may have "Tom (spouse)" or "N. A." as an owner. Mend the first by renaming it to `Tom`. Mend the second, or a stray `(spouse)`, by taking the comma out of each row that has it.

**Some mistakes aren't caught.**
- A deed that's entered twice passes twice if its receivers or parcels are in another order.
- The mark `(spouse)` hides a misspelled owner. In `Ann, Thom (spouse)`, Tom's share stays behind.
- A death under a misspelled name is flagged only if no row has that spelling as a receiver. So `T.J. Mercer` for `T. J. Mercer` is caught, but not `John Hale` for `John Hale Jr.` if both received, or the same slip made twice.
- A joint deed can cover a parcel that one signer has already sold. The shares are still right.

**Some answers can mislead.**
- A will of `all` parcels by someone who had sold out is flagged in every parcel, so it makes claimants on strangers' land.
- A share that's left to someone who has died is flagged on the row that shows their death, and not on the one that left it.
- Dates such as `1938` and `1938-03` leave the order open, and the program can't always keep such rows in the order that you entered them. After deeds of 1938-05 and then 1938, one of 1938-03 has to go ahead of both, even if the first is a stranger's deed of another parcel. That can change who owns the land. The form warns you before you save, but the warning isn't kept, so put the rows right at once with `[` and `]`.
- `--parcel` can be repeated, but only the last `--rights` counts.

**The file, the screen and speed have limits too.**
- `r` forgets what could be undone or put back, even if the file hasn't changed.
- `s` doesn't notice that something else has changed the file, so its list can be out of date. Only a save notices. It's refused until you press `r`, and you then have to type the row again.
- If you edit the file by hand, a row with no `share` gives `all`.
- The form needs a screen of 17 rows. On a shorter one, it takes keys in fields that it doesn't show.
- Shares stay exact, so they grow quickly when different sets of signers keep giving a fraction of the whole. With six heirs, of whom each pair in turn sells 1/64 of the whole, a share has over 1,000 characters after 20 deeds. After 40, the list of signatures takes seconds, and each further deed makes it slower.

## What's proved
The proofs are about the working between what you type and what you see. They don't rule out a crash or a long wait. `stet prove` checks them.

**Shares**
- Adding, subtracting, multiplying, dividing and comparing fractions is exact, at any size.
- Each right in each parcel that a document names has one chain of title. Its shares total exactly one after every transfer, counting unresolved shares, and none is negative.
- A document's receivers have portions that total exactly one. Those with no stated portion share the rest equally.
- No transfer takes more than its giver holds.

**What each row does**
- A document passes what it states, or all that its givers hold together if that's less. A fraction of the whole is that fraction, and a fraction of someone's share is that fraction of what they held just before the row. The givers lose that much, in proportion to what they held, and each receiver gains their portion of it.
- No signer gives more than they held, and the receivers get exactly what the signers give. The order of the signers doesn't change the shares after a deed.
- A document changes no share but those of its own givers and receivers, in the parcels and rights that it names. Only its givers can lose by it.
- Someone is dead from the first death or inheritance that names them as the giver. They give nothing by a later deed.
- The amount that's worked out for each of several signers, for the form and the row's page, is what they give.
- The shares that are looked up for an earlier row are those that were held after it.

**Flags**
- A document with one giver is flagged in each right that it names where the giver holds nothing, holds less than it gives, or signed a deed after dying, and nowhere else. One that gives the giver's share of `all` parcels is excused where they hold nothing, if they hold something else that it covers.
- A deed with several signers is flagged in just the rights where the rules in NOTES.md give it a flag.
- Two of those rules depend on what someone holds in other rights: the one for `all` parcels, and the one for a signer who holds nothing. They're proved only for one document at a time.

**The order of the rows**
- No row is lost or repeated when a file's rows are put in order, and no row ever comes before one with an earlier date.
- A row that's added or edited takes the nearest place that its date allows, and the other rows keep their order.

**Tracing**
- Every share is exactly what the recorded transfers add up to. Each giver had received some before giving, back to a root of title.
- Each transfer belongs to a document that names its giver, its receiver, its parcel and its right.
- Each share that's worked out for a trace's "making" or "leaving" is that person's share after the whole document.

**Signatures**
- Every present share in what's being sold is found, once and for its holder, and no other share is.
- The claimants who are found are just those whom the rule in NOTES.md gives. A document that's flagged for its givers or for what it gives always has one, and no other document has any.
- The list has a line for each of those holders and claimants.
- Whatever is being sold, the list cites each death or inheritance of someone whom no document names as a receiver.

**Names**
- Giving each name its first spelling changes nothing else in a row.
- A rename that goes through leaves the same number of rows, in the same order, and changes no field but Giver and Receivers.
- It's one change, and the rows from before it are kept for `u`. One that's refused, or that can't be saved, gives a reason and changes neither the table nor what can be undone or put back.

**Saving**
- The table has just the rows that were last read from the file, or saved to it with success.
- Nothing but a save writes the file. A save goes ahead only if it finds the file as the program remembers it, or with the new rows already.
- The table never gives up its rows for a file that was found to be missing.
- The rows that `u` takes back are kept for `U`.

Two more rules are checked each time, and not proved. Reducing a fraction leaves no remainder. A rename reaches every row that names the person, and changes nobody else's name: each renamed row is read again, and it's proved that the table takes the rename only if they all pass.

## What's only tested
Everything else is only tested, which `stet test --scripts` does. That includes these jobs, on which the proofs above depend or which use their answers:
- **Reading.** The tests cover how a row is read, what the form refuses, and that two spellings of a name become one.
- **Showing.** They cover the screens, the keys, printing and all wording. That includes showing fractions in lowest terms, putting each signer's amount beside the right name, and listing who held the rest.
- **Flags.** They cover the kind of each flag, how many a deed has, whom they name and which rows they cite, and that the order of the signers changes no flag or claim. They also cover the two rules about other rights for a whole table, and the flags for a share that was never passed on, a share with no root of title and a death that matches no receiver.
- **The order of the rows.** They cover comparing two dates, that moving or deleting a row keeps the others, and the warning about an open order.
- **Tracing.** They cover which transfers a trace shows, which line has each share, and that the order of signers or receivers changes no figure.
- **Signatures.** They cover that the list has nobody else, that each name has the right shares and claims under it, that a dead holder's heirs are asked for in their place, and the totals at the end.
- **Renaming.** They cover finding the person, counting their rows, which renames are refused, and that portions, marks and spacing stay as they were.
- **Saving.** They cover turning rows into JSON and back, remembering the file correctly and noticing when it's missing, and that `u` and `U` bring back the right rows in their order.

On generated histories, the holdings, the flags and every list of signatures are compared with a plain model, and a rename is compared with typing the history under the new name. The final shares of 3,000 documents are compared with Python's fractions. Saving is tried on a simulated disk, with a power cut, a full disk, an error at each step and several copies saving at once.
