# Notes

## Open questions
- **Should other names that look alike be one name?** Only the differences in rule 11 are ignored.
  So "North" with a zero-width space, a full-width "Ｎ" or a Greek "ο" is another name, which an
  admin can correct by a rename. Case follows Unicode's default rules, so "Straße" is "STRASSE", but
  the Turkish "Işık" isn't "IŞIK".

## Rules that must always hold
1. Readers stand in line in the order that they asked, however many merges follow.
2. A merge drops no reader. One who was in both lines keeps only the earlier place.
3. The depot's last copy of a work is never withdrawn, even if it's bound with other works, or two
   libraries withdraw their copies at the same moment.
4. A volume's owner never changes, by a merge or in any other way.
5. Only its owner withdraws a volume, and only a reader's own library ends their hold.
6. No copy or hold is left behind on a title that has been merged away.
7. A withdrawn volume is never put back, and its barcode isn't used again.
8. No write starts on a token that has been revoked or replaced, even if its request had begun to
   arrive. One whose transaction was already running may finish, and counts as having come first.
9. A librarian never learns another library's reader's code from the service, before or after a
   merge. No reply or refusal says whether a guessed one is in a line.
10. Every account sees the same places in a line, in the same order.
11. No request gives a library a name that another has, even if two arrive at once at different
    servers. Names are the same if they differ only in case, in whitespace at either end, in the
    amount or kind of whitespace between words, or in how Unicode encodes a letter. Accents count.

## Other rules
- A reader is a library together with its code for them. Someone with cards at two libraries is two
  readers, and keeps both places in a merge.
- In a line, a librarian gets `reader` only for their own library's holds, and nothing takes its
  place in the others. Catalogers and admins see every code.
- There's no quota of holds, and the depot's staff don't end them.
- A library's name is kept as it was sent, and is free once no library has it any longer.
- Only an admin renames a library. It keeps its id, accounts, records, volumes and holds, and may
  take another spelling of its own name, unless another library has that name too.
- Twins from before rule 11 both go on working, and either can be renamed to a free name. Until
  then, a rename to any spelling of their name is refused, even the one that the library has.
- A merge can't be undone. The survivor keeps its name and author, and lists both sets of records.
- A merged title's id goes on working in every route, and stands for the survivor.
- A volume that was linked to both merged titles is one copy, listed where the survivor was bound.
- Request order is the order in which the depot took the holds. A hold can't be backdated.
- A reader may wait for a title that has no copy. One who leaves a line and returns goes to its end.
- Holds belong to a title, so a relink moves none.
- A relink may leave a title with no copy. Its reply names such titles, and their readers stay.
- Waiting readers don't stop the withdrawal of a spare.
- Librarians can't add or relink volumes, since a made-up copy would let them withdraw the last one.
- A withdrawal check is answered for the librarian's own library, or for the owner if the depot's
  staff ask. It reserves nothing, and the withdrawal itself checks again.
- A withdrawn volume can still be looked up, but isn't a copy. It can't be relinked or moved.
- A volume that's withdrawn by mistake is added again under a new barcode.
- A merge has two minutes, and other requests 30 s. A large merge may make all other writes wait
  for up to 15 s, and one that needs longer than that may fail with 503 until the depot is quiet.
- Each server runs four searches at once, and at most three for one account. Others wait up to 25 s.
- A library uses each record number once.
- Barcodes, trays, record numbers and readers' codes have 1 to 64 ASCII characters with no spaces,
  and their case counts. In a barcode or a reader's code, a dot has to follow a letter or a digit.
- A title or an author has up to 2,000 characters, a name or a search up to 200, and a volume up to
  1,000 works. Nothing limits how many rows an account adds.
- ADMIN_TOKEN always signs in as account 1, and is revoked only by changing that setting.
