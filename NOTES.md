# Notes

## Open questions
None.

## Rules that must always hold
1. Readers stand in line in the order that they asked, however many merges follow.
2. A merge drops no reader. One who was in both lines keeps only the earlier place.
3. The depot's last copy of a work is never withdrawn, even if it's bound with other works, one list
   has all of its copies, or two libraries withdraw theirs at the same moment. Only a copy on the
   shelf is a spare, which means one that's neither out nor withdrawn.
4. A volume's owner never changes, by a merge or in any other way.
5. Only its owner withdraws a volume, and only a reader's own library ends their hold, unless a loan
   to that reader serves it.
6. No copy or hold is left behind on a title that has been merged away.
7. A withdrawn volume is never put back, and its barcode isn't used again.
8. No write starts on a token that has been revoked or replaced, even if its request had begun to
   arrive. One whose transaction was already running may finish, and counts as having come first.
9. A librarian never learns another library's reader's code from the service, before or after a
   merge. No reply or refusal says whether a guessed one is in a line.
10. Every account sees the same places in a line, in the same order.
11. No request gives a library a name that another has, even if two arrive at once at different
    servers. Names are the same if they differ only in case, in whitespace at either end, in the
    amount or kind of whitespace between words, or in how Unicode encodes a letter. Accents count.
12. A loan goes to the first in line, and never takes a work's last copy on the shelf from another
    reader who asked earlier.
13. A volume is out to one reader at most, and is never both out and withdrawn, even if requests
    arrive at once at different servers.
14. A loan ends its own reader's holds on that volume's works, and no others, all together or not at
    all.
15. A list withdraws only the caller's own volumes, and its reply names exactly those that went. A
    request that fails withdraws none.
16. A trial changes nothing, and gives the reply that the real request would have got at that moment.
17. No write is carried out while its query or its body is ignored.
18. Waiting for the depot doesn't cost a reader their turn. Of two holds that reach one server a
    second or more apart, the earlier stands ahead in any line that they come to share. A new hold
    never goes ahead of one that has been answered.

## Other rules
- A reader is a library together with its code for them. Someone with cards at two libraries is two
  readers, and keeps both places in a merge.
- In a line, a librarian gets `reader` only for their own library's holds, and nothing takes its
  place in the others. Catalogers and admins see every code.
- There's no quota of holds, and the depot's staff only end them by a loan.
- A library's name is kept as it was sent, and is free once no library has it any longer.
- Other look-alikes than those of rule 11 are different names, such as "North" with a zero-width
  space, a full-width "Ｎ" or a Greek "ο". Case follows Unicode's default rules, so "Straße" is
  "STRASSE", but the Turkish "Işık" isn't "IŞIK".
- Only an admin renames a library. It keeps its id, accounts, records, volumes and holds, and may
  take another spelling of its own name, unless another library has that name too.
- Twins from before rule 11 both go on working, and either can be renamed to a free name. Until
  then, a rename to any spelling of their name is refused, even the one that the library has.
- A merge can't be undone. The survivor keeps its name and author, and lists both sets of records.
- A merged title's id goes on working in every route, and stands for the survivor.
- A volume that was linked to both merged titles is one copy, listed where the survivor was bound.
- Holds that overlap may stand either way if they're under a second apart, or go to different
  servers. A hold has reached a server once its whole body has. It can't be backdated. If the
  database is so stalled that about 250 requests wait to sign in, a further one counts from when the
  server gets to it.
- A hold that's kept waiting holds up the later ones on its server, for any title. One that runs out
  of its 30 s gets 503, and keeps no turn for a retry.
- A line's order is its `place`. `requested_at` may be slightly out of step with it.
- A reader may wait for a title that has no copy. One who leaves a line and returns goes to its end.
- Holds belong to a title, so a relink moves none.
- A relink may leave a title with no copy. Its reply names such titles, and their readers stay.
- Waiting readers don't stop the withdrawal of a spare.
- Librarians can't add or relink volumes, since a made-up copy would let them withdraw the last one.
- A withdrawal check is answered for the librarian's own library, or for the owner if the depot's
  staff ask. It reserves nothing, and the withdrawal itself checks again.
- Each volume in a list gets the answer that the check would give once the earlier ones that were
  allowed had gone. That goes for its `last_copy_of` too. One that's refused holds up no other.
- When a list has all of a work's copies on the shelf, the last in the order sent stays. A library
  that cares which it keeps should leave that one off the list, or put it last.
- If the database's answer to a list's commit is lost, the list has gone whole or not at all, and
  the reply is a 504, or a 503 that says so. A retry with its `Idempotency-Key` tells which went.
- A barcode that's in a list twice counts once, at its first position, but twice toward the 500.
- A write's 400 for a query or an unwanted body comes where a misspelled field's would, after 401 and
  403. A `?` with no parameter after it is no query, and `{}` may have whitespace.
- Only a librarian sends a list, even as a trial. A trial reserves nothing, not even its
  `Idempotency-Key`, so a repeat is answered afresh. A key that a write has used gets `key_reused`.
- A withdrawn volume can still be looked up, but isn't a copy. It can't be relinked or moved.
- A volume that's withdrawn by mistake is added again under a new barcode.
- A loan is for 28 days of 24 hours, and may take the last copy of the title that it's for.
- A loan's refusals are, in order: 403 for a librarian, 404 for the title, `unknown_volume` for any
  text that's no volume's barcode, `already_withdrawn`, `on_loan`, `not_linked`, `nobody_waiting`
  and `earlier_reader`.
- `earlier_reader` means that the volume is the only copy on the shelf of another work, for which a
  different reader asked before this one asked for this title. That's so even if this reader is
  first in that work's line too, in which case the volume may still be lent for that work.
- A return restores no hold, and lends to nobody.
- A volume that's lost on loan stays out, so it's listed as a copy and can't be withdrawn. Staff
  shouldn't return it on paper, since it would then count as a spare.
- A returned loan is kept for good, with its reader's code, and no route shows it.
- A volume that's out is still a copy, in a title's view and for `left_without_copies`. Both views
  give its `due_at`, and nothing about who has it. Its tray can change, but its works can't.
- A withdrawal's refusals are, in order: `not_owner`, `already_withdrawn`, `on_loan`, `last_copy`.
  `last_copy_of` goes by the other copies on the shelf, even for a volume that's out.
- A merge ends no loan, and the loan's title is then the survivor.
- Having a loan doesn't keep a reader from joining a line, or from keeping their place in a merge.
- The pulls are the titles that could be lent now, in the order that their first readers asked. Of
  the copies whose loan wouldn't be refused, each names the one with the fewest works, and then the
  first barcode in ASCII order. They reserve nothing, so a volume may be listed twice.
- A librarian's list of loans has only those of their own library's readers, whoever owns the volume.
- A merge or a list has two minutes, and other requests 30 s. A large one may make all other writes
  wait for up to 15 s, and one that needs longer may fail with 503 until the depot is quiet.
- Each server runs four searches at once, and at most three for one account. Others wait up to 25 s.
- A library uses each record number once.
- Barcodes, trays, record numbers and readers' codes have 1 to 64 ASCII characters with no spaces,
  and their case counts. In a barcode or a reader's code, a dot has to follow a letter or a digit.
- A title or an author has up to 2,000 characters, a name or a search up to 200, and a volume up to
  1,000 works. Nothing limits how many rows an account adds.
- Huge lines, and many long library names, may fail with 500 at the sizes that README.md gives.
- ADMIN_TOKEN always signs in as account 1, and is revoked only by changing that setting.
