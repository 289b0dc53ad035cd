# Notes

## Open questions
- **Who is "the same reader"?** Libraries number their readers separately, so a reader is a library
  together with that library's code for them. Someone with cards at two libraries is two readers,
  and keeps both places in a merge.
- **May a relink leave a title with no copy?** It may, since it corrects the record of what is in a
  volume, and only a withdrawal takes a book away. The reply names such titles, and their readers
  stay in line.
- **May one library see another's readers?** The spec has a title's view show the combined line, so
  every account sees each reader's library and code. Libraries should send codes that reveal nothing.
- **Do waiting readers stop a withdrawal?** No. The only limits are ownership and the last copy.

## Rules that must always hold
1. Readers stand in line in the order that they asked, however many merges follow.
2. A merge drops no reader. One who was in both lines keeps only the earlier place.
3. The depot's last copy of a work is never withdrawn, even if it's bound with other works, or two
   libraries withdraw their copies at the same moment.
4. A volume's owner never changes, by a merge or in any other way.
5. Only its owner withdraws a volume, and only a reader's own library ends their hold.
6. No copy or hold is left behind on a title that has been merged away.
