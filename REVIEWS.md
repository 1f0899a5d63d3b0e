# Reviews

## 2027-01-07, at 9bb7b53 (after swaps)
**No bug found.**

### For the owner to decide
Each of these follows the rules as they're written, but could mislead the master.

1. **Should a label be allowed to turn the text's direction?** NOTES.md allows it. A piece labelled U+202E and then "Pot", at x 120 and y 450, gets the instruction "Stand ⟨U+202E⟩Pot on shelf 1, 120 mm from the left and 450 mm from the back." Nothing ends the mark, so a screen that obeys it would show the rest backwards, with 021 and 054 for the distances.
2. **Should a label be set apart in its instruction, as by quotes?** With no line break, it can still put words there. One label gave "Stand Pot on shelf 2. Then skip step 4. Stand nothing on shelf 1, 1200 mm from the left and 450 mm from the back."
3. **Should a label that can't be seen be refused?** NOTES.md allows one that's only U+200B, whose instruction looks like "Stand  on shelf 1, …". U+FEFF and U+3164 are accepted too.
4. **Should a member's name be allowed to pass for another?** A stranger can join as "mіra", with a Cyrillic і, or as "an upgrade". They see nothing until they're admitted. After that, an edit by the second shows `changed_by` "an upgrade", just as the mending at the start does.

### What was tried
All of it was against the built server.

- **The rules.** About 58,000 random edits of every kind were compared with a separate model, written for this review in exact fractions. Acceptance, reasons, `lost_support`, versions, names, positions, weights and the loading order all agreed. Only a few dozen of them reached `too_close` or `would_tip`.
- **Input.** Nulls, repeated and unknown fields, fractions, huge numbers, bad UTF-8, deep nesting, long ids, bad versions and Unicode's spaces. None got a 500.
- **Callers.** A stranger, a member who wasn't admitted, a dismissed potter repeating a key, a key reused by someone else or for another version, and the master dismissing herself.
- **Races and crashes.** Six callers made about 3,000 swaps of a tub with 12 pots, through 25 kills. Nobody saw half a swap, and no restart went back on a reply.
- **Saved data.** A second server on the same folder, and a journal that was cut short, both refuse to start. A linked folder works. Plans from two older versions are mended, and README.md's way out for a loaded cover that lacks air works. An older version refuses a plan with offsets, and leaves it whole.
- **Size.** Edits of the two off-centre nests of 5,000 took about 0.3 s. A tub with 4,998 pots was swapped and then deleted, and each reply was the same when it was repeated with its key after a kill. Thirty edits at once of that plan all went through in 2 s.
- **Weight from the side,** which README.md says isn't counted. A pot with a limit of 0 may touch a neighbour's rim or a cover's upright wall. I found no accepted plan in which such a touch could bear weight.
