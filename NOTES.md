# Notes

## Open questions
- **Who is "the same reader"?** Libraries number their readers separately, so a reader is a library
  together with that library's code for them. Someone with cards at two libraries is two readers,
  and keeps both places in a merge.
- **May a relink leave a title with no copy?** It may, since it corrects the record of what is in a
  volume, and only a withdrawal takes a book away. The reply names such titles, and their readers
  stay in line.
- **May one library see another's readers?** The spec has a title's view show the combined line, so
  every account sees each reader's library and code. Libraries should send codes that reveal nothing.
- **Do waiting readers stop a withdrawal?** No. The only limits are ownership and the last copy.
- **What if a volume is withdrawn by mistake?** It's added again under a new barcode. The database
  refuses to undo a withdrawal, even by hand.
- **Should a library's readers in one line be limited?** They aren't. So a library whose system runs
  away can make a line too long to view or merge (README.md has the size), and only that library can
  end those holds. The alternatives are a quota, or letting the depot's staff end holds.
- **Are "North", "north" and "North " one library's name?** No, names are compared exactly, so an
  admin can add all three, and can't rename or remove one. They could be refused as `name_taken`.

## Rules that must always hold
1. Readers stand in line in the order that they asked, however many merges follow.
2. A merge drops no reader. One who was in both lines keeps only the earlier place.
3. The depot's last copy of a work is never withdrawn, even if it's bound with other works, or two
   libraries withdraw their copies at the same moment.
4. A volume's owner never changes, by a merge or in any other way.
5. Only its owner withdraws a volume, and only a reader's own library ends their hold.
6. No copy or hold is left behind on a title that has been merged away.
7. A withdrawn volume is never put back, and its barcode isn't used again.
8. No write starts on a token that has been revoked or replaced, even if its request had begun to
   arrive. One whose transaction was already running may finish, and counts as having come first.

## Other rules
- A merge can't be undone. The survivor keeps its name and author, and lists both sets of records.
- A merged title's id goes on working in every route, and stands for the survivor.
- A volume that was linked to both merged titles is one copy, listed where the survivor was bound.
- Request order is the order in which the depot took the holds. A hold can't be backdated.
- A reader may wait for a title that has no copy. One who leaves a line and returns goes to its end.
- Holds belong to a title, so a relink moves none.
- Librarians can't add or relink volumes, since a made-up copy would let them withdraw the last one.
- A withdrawal check is answered for the librarian's own library, or for the owner if the depot's
  staff ask. It reserves nothing, and the withdrawal itself checks again.
- A withdrawn volume can still be looked up, but isn't a copy. It can't be relinked or moved.
- A merge has two minutes, and other requests 30 s. A large merge may make all other writes wait
  for up to 15 s, and one that needs longer than that may fail with 503 until the depot is quiet.
- Each server runs four searches at once, and at most three for one account. Others wait up to 25 s.
- A library uses each record number once.
- Barcodes, trays, record numbers and readers' codes have 1 to 64 ASCII characters with no spaces,
  and their case counts. In a barcode or a reader's code, a dot has to follow a letter or a digit.
- A title or an author has up to 2,000 characters, a name or a search up to 200, and a volume up to
  1,000 works. Nothing limits how many rows an account adds.
- ADMIN_TOKEN always signs in as account 1, and is revoked only by changing that setting.
