# Notes

## Open questions
None.

## Rules that must always hold
1. Readers stand in line in the order that they asked, however many merges follow, and every account
   sees the same places. The order is `place`, and `requested_at` may be slightly out of step with it.

   Waiting for the depot costs nobody their turn. Of two holds whose whole bodies reach one server a
   second or more apart, the earlier stands ahead in any line that they come to share. Holds that
   overlap may stand either way if they're closer than that, or go to different servers. A new hold
   can't be backdated, and never goes ahead of one that has been answered. README.md's "Limits" has
   what that costs, and the one gap.
2. A merge drops no reader. One who was in both lines keeps only the earlier place.
3. The depot's last copy of a work is never withdrawn, even if it's bound with other works, one list
   has all of its copies, or two libraries withdraw theirs at the same moment. Only a copy on the
   shelf is a spare, which means one that's neither out nor withdrawn.
4. A volume's owner never changes, by a merge or in any other way.
5. Only its owner withdraws a volume, and only a reader's own library ends their hold, unless a loan
   to that reader serves it.
6. No copy or hold is left behind on a title that has been merged away.
7. A withdrawn volume is never put back, and its barcode isn't used again.
8. No write starts on a token that has been revoked or replaced, even if its request had begun to
   arrive. One whose transaction was already running may finish, and counts as having come first.
9. A librarian never learns another library's reader's code from the service, before or after a
   merge. In a line, nothing takes the code's place, and no reply or refusal says whether a guessed
   one is there. A volume that's out shows nothing about who has it. Only the depot's staff see
   every code.
10. No request gives a library a name that another has, even if two arrive at once at different
    servers. A name is kept as it was sent, and is free once no library has it.

    Names are the same if they differ only in case, in whitespace at either end, in the amount or
    kind of whitespace between words, or in how Unicode encodes a letter. Case follows Unicode's
    default rules, so "Straße" is "STRASSE", but the Turkish "Işık" isn't "IŞIK". Accents count, and
    so do other look-alikes, such as a zero-width space, a full-width "Ｎ" or a Greek "ο".

    A library may take another spelling of its own name, unless it has a twin from before this rule.
    Twins go on working, and either can take a free name, but not even the spelling that it has.
11. A loan goes to the first in line, and never takes a work's last copy on the shelf from another
    reader who asked earlier. It ends its own reader's holds on that volume's works, and no others,
    all together or not at all.
12. A volume is out to one reader at most, and is never both out and withdrawn, even if requests
    arrive at once at different servers.
13. A list withdraws only the caller's own volumes, and its reply names exactly those that went. A
    request that fails withdraws none.
14. A trial changes nothing, and gives the reply that the real request would have got at that moment.
15. No write is carried out while its query or its body is ignored.

## Other rules
**Titles and holds**
- A merge can't be undone. The survivor keeps its name and author, and lists both sets of records. A
  volume that held both titles is one copy, listed where the survivor was bound.
- A merged title's id stands for the survivor in every route, and in the loans that were made for it.
- A reader may wait for a title that has no copy, or that they have on loan. One who leaves a line
  and returns goes to its end.
- A relink moves no hold, even if it leaves a title with no copy. Its reply names such titles.

**Withdrawals**
- The refusals are, in order: `not_owner`, `already_withdrawn`, `on_loan`, `last_copy`.
  `last_copy_of` goes by the other copies on the shelf, even for a volume that's out.
- The check is answered for the librarian's own library, or for the owner if the depot's staff ask.
- A check, a trial or a pull reserves nothing. A trial doesn't even use up its `Idempotency-Key`, so
  a repeat is answered afresh. A key that a write has used gets `key_reused`.
- Each volume in a list gets the answer that the check would give once the earlier ones that were
  allowed had gone, with its `last_copy_of`. One that's refused holds up no other. A barcode that's
  sent twice counts once, at its first position, but twice toward the 500.
- If the database's answer to a list's commit is lost, the list has gone whole or not at all, and
  the reply is a 504, or a 503 that says so. A retry with its `Idempotency-Key` tells which went.
- A withdrawn volume can still be looked up, but can't be relinked or moved. One that's withdrawn by
  mistake is added again under a new barcode.

**Loans and pulls**
- A loan is for 28 days of 24 hours, and may take the last copy of the title that it's for.
- Its refusals are, in order: 403 for a librarian, 404 for the title, `unknown_volume` for any text
  that's no volume's barcode, `already_withdrawn`, `on_loan`, `not_linked`, `nobody_waiting` and
  `earlier_reader`.
- `earlier_reader` means that the volume is the only copy on the shelf of another work, for which a
  different reader asked before this one asked for this title. That's so even if this reader is
  first in that work's line too, in which case the volume may still be lent for that work.
- While a volume is out, its tray can change, but its works can't. One that's lost on loan stays
  out. Staff shouldn't return it on paper, since it would then count as a spare.
- A return restores no hold, and lends to nobody. The loan is kept for good, with its reader's code,
  and no route shows it.
- The pulls come in the order that their first readers asked. Of the copies whose loan wouldn't be
  refused, each names the one with the fewest works, and then the first barcode in ASCII order. A
  volume may be listed twice.

**Requests**
- A write's 400 for a query or an unwanted body comes where a misspelled field's would, after 401 and
  403. A `?` with no parameter after it is no query, and `{}` may have whitespace.
- Barcodes, trays, record numbers and readers' codes have 1 to 64 ASCII characters with no spaces,
  and their case counts. In a barcode or a reader's code, a dot has to follow a letter or a digit.
- A library uses each record number once.
- ADMIN_TOKEN always signs in as account 1, and is revoked only by changing that setting.
