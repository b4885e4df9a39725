# Who Owns the Farm

A title examiner's table of deeds and inheritances, as a full-screen terminal program. Each row is a document, and the columns show everyone's exact share after it, for one parcel's surface or minerals at a time. It flags shares that were sold twice or never passed on and breaks in the chain, traces any share back to its root, and prints whose signatures a sale would need.

```
Who Owns the Farm   Home Place minerals   4 flags                      farm.json
                                               Silas  Redbud   T. J.  Clara
  # Year Kind  Giver → receivers             ‹  Hale  Oil Co  Mercer   Hale    ›
  3 1911 Heirs Martha Hale → Amos Hale, Ruth…    1/3       ·       ·      ·
  4 1921 Deed  Silas Hale → Redbud Oil Co        1/6     1/6       ·      ·
  5 1924 Deed  Silas Hale → Amos Hale            1/6     1/6       ·      ·
! 6 1926 Deed  Silas Hale → T. J. Mercer           0     1/6     1/6      ·
```

## Running it

    stet build
    cp examples/hale-farm.json tmp/farm.json
    tmp/main tmp/farm.json

Name a file that doesn't exist to start a new table. Each change is saved to it at once, as JSON.

| Key | What it does |
|-|-|
| arrows | Choose a document and a holder |
| `p`, `m` | Show the next parcel, or switch between surface and minerals |
| `a`, `e`, `d`, `u` | Add, edit or delete a document, or undo |
| `f` | List the flags |
| `t` | Trace the chosen share |
| `s` | List the signatures for a sale. There, `o` quits and prints the list |
| `?`, `q` | Show every key and mark, or quit |

To send the list of signatures to a file or a printer, without opening the screen:

    tmp/main tmp/farm.json --signatures --parcel "Home Place" --rights minerals

## Entering a document
Enter goes to the next field, Ctrl-N finishes a known name, and Ctrl-S saves. The form shows what the row would do as you type.

| Field | What to write |
|-|-|
| Date | `1903`, `1903-05` or `1903-05-14`: the day of signing, or of the death |
| Kind | A deed, an inheritance, a death with no known heirs, or the root of title |
| Reference | Where it's recorded |
| Giver | One person. A document with several signers, or different terms for different parcels, takes a row for each |
| Receivers | `Ann, Bob` share equally. In `Mary 1/3, Ann, Bob` the last two share the rest |
| Parcels, Rights | `Home Place, Creek Forty` or `all`; and surface, minerals or both |
| Share, Of | `all`, `1/2` or `1/2 of 1/3`; and whether that's of the giver's share or of the whole |

A share is *unresolved* if it's still in a dead person's estate, or if no root of title accounts for it. The program does the arithmetic of shares, and not the law of any state. NOTES.md says what it assumes.

## What's proved
- Adding, subtracting, multiplying and comparing fractions is exact, at any size.
- The shares in each right of each parcel total exactly one after every transfer, counting unresolved shares. None is negative, and a receiver gains just what the giver loses.
- Everyone who holds a share received some by a recorded transfer, and so did each giver before giving, back to a root of title.
- A fraction of the whole is that fraction, and a fraction of someone's share is that fraction times what they hold.
- When a document is applied to a right, it's flagged exactly if its giver holds nothing there or less than it gives, and it leaves alone the share of anyone it doesn't name. Setting aside a deed that's dated after its signer's death is only tested.
- The shares from which the list of signatures is made are all of the present shares in what's being sold, with none from any other parcel or right.

Two things are checked on every call, and not proved: that reducing a fraction leaves no remainder, and that no transfer takes more than its giver holds.

## What's only tested
- Which rights a document applies to, how much each receiver gets, deaths and estates, and the holdings shown for earlier rows. These are compared with a plain model on generated histories, and the final shares of 3,000 documents are compared with Python's fractions.
- Reading what's typed, the order of rows, the kind and wording of each flag, the documents listed in a trace, claimants, and grouping and printing the signatures.
- The screens and keys, and saving, including a power cut, a full disk and several copies saving at once.
