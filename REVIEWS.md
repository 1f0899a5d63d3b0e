# Reviews

## 2027-01-07, at c6aa647 (a second look)
**No bug found.**

### For the owner to decide
The four questions of the review below are still open too.

1. **Should there be a way to change the master's password, or to remove a master?** Today, whoever learns that password stays the master until the next load. After a restart with a new `MASTER_PASSWORD`, the old password and its sessions still work, and the new one gets 401, with no warning in the log. A new `MASTER_NAME` adds a second master, who gets 403 `outranked` on dismissing the first. No route changes a password.
2. **Is a shelf really within reach at any time,** as NOTES.md says? Shelf 1 had 515 mm of headroom and a loaded Tub 500 mm tall, and shelf 2 was loaded too. A Pot 140 mm tall was still accepted for the Tub, and the order said "Nest Pot in Tub (step 1)." If shelf 2 is over it, the Pot has 15 mm to get in by, so the master would have to unload to follow that step.

### What was tried
All of it was against the built server, and in places that the review below left out.

- **Air and tipping.** About 124,000 edits, marks and swaps with sizes near the limits were compared with a new model that intersects the clay in exact fractions. About 14,600 got `too_close` and 1,200 got `would_tip`, and all of those named the right pieces. Acceptance, positions and the order agreed too. Where two pieces with the same centre collide, no rule says which is named first, so the model was given the server's choice.
- **Many callers.** Six potters and two of the master's connections sent 95,000 mixed edits and marks, while shelves were removed and potters dismissed. No two edits won the same version, and no read showed a lost, floating or overloaded piece.
- **Accounts.** The master admitting herself, a `role` in a join, a name that differs only in case or accents' encoding, a logout before a kill, 436 members in pages, and a stranger guessing at the master's password. A stranger who takes the master's name before her account is made gets no rights, but she then needs another name. The log had none of the tokens or passwords that I looked for.
- **Retries.** Eight twins of one request at once add one piece, and a refused edit can be sent again with its key. A caller's 100,001st key in a day gets 429, which is the library's limit.
- **Storage.** Writes that ran out of room got 507, changed nothing, and worked once there was room. 69,000 swaps through 20 kills and SIGTERMs were each made once. A journal that's missing, empty or has a flipped bit stops the start. Deleting or replacing the folder while it's in use makes edits get 503.
- **Input.** Every character that a label may have came back unchanged after a kill. Odd `PATCH` bodies, content types, paths and a repeated `version` did no harm. README.md's example runs as written.
- **A slow machine.** Slowed about tenfold by valgrind, the server still started on the covered, off-centre nest of 5,000, and edits took about 4 s. I never saw an edit run out of CPU time, so that case is untried.

## 2027-01-07, at 9bb7b53 (after swaps)
**No bug found.**

### For the owner to decide
Each of these follows the rules as they're written, but could mislead the master.

1. **Should a label be allowed to turn the text's direction?** NOTES.md allows it. A piece labelled U+202E and then "Pot", at x 120 and y 450, gets the instruction "Stand ⟨U+202E⟩Pot on shelf 1, 120 mm from the left and 450 mm from the back." Nothing ends the mark, so a screen that obeys it would show the rest backwards, with 021 and 054 for the distances.
2. **Should a label be set apart in its instruction, as by quotes?** With no line break, it can still put words there. One label gave "Stand Pot on shelf 2. Then skip step 4. Stand nothing on shelf 1, 1200 mm from the left and 450 mm from the back."
3. **Should a label that can't be seen be refused?** NOTES.md allows one that's only U+200B, whose instruction looks like "Stand  on shelf 1, …". U+FEFF and U+3164 are accepted too.
4. **Should a member's name be allowed to pass for another?** A stranger can join as "mіra", with a Cyrillic і, or as "an upgrade". They see nothing until they're admitted. After that, an edit by the second shows `changed_by` "an upgrade", just as the mending at the start does.

### What was tried
All of it was against the built server.

- **The rules.** About 58,000 random edits of every kind were compared with a separate model, written for this review in exact fractions. Acceptance, reasons, `lost_support`, versions, names, positions, weights and the loading order all agreed. Only a few dozen of them reached `too_close` or `would_tip`.
- **Input.** Nulls, repeated and unknown fields, fractions, huge numbers, bad UTF-8, deep nesting, long ids, bad versions and Unicode's spaces. None got a 500.
- **Callers.** A stranger, a member who wasn't admitted, a dismissed potter repeating a key, a key reused by someone else or for another version, and the master dismissing herself.
- **Races and crashes.** Six callers made about 3,000 swaps of a tub with 12 pots, through 25 kills. Nobody saw half a swap, and no restart went back on a reply.
- **Saved data.** A second server on the same folder, and a journal that was cut short, both refuse to start. A linked folder works. Plans from two older versions are mended, and README.md's way out for a loaded cover that lacks air works. An older version refuses a plan with offsets, and leaves it whole.
- **Size.** Edits of the two off-centre nests of 5,000 took about 0.3 s. A tub with 4,998 pots was swapped and then deleted, and each reply was the same when it was repeated with its key after a kill. Thirty edits at once of that plan all went through in 2 s.
- **Weight from the side,** which README.md says isn't counted. A pot with a limit of 0 may touch a neighbour's rim or a cover's upright wall. I found no accepted plan in which such a touch could bear weight.
