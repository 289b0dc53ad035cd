stet 55 sha384:26ddffcae810c9e652173bd82c143449b901fbec22662ef3d37be99e9c436ea6b13803723d2f2c6d0cbd96cded67af8a

// All that this program may access. If its code needs more, stet check says what to add.
limits src/main.stet
  may listen on ($HOST or 127.0.0.1):($PORT or 8080)
  may connect to $DATABASE_URL

  // One file says which rows a statement can reach. Plain SQL can reach any (stet doc POSTGRES).
  only src/access may use server/tables
  nobody may use db.unchecked

  // A merge can't write to a volume, and only a merge or a loan touches other libraries' holds.
  only src/volumes may use src/access.volumes_to_shelve
  only src/withdrawals, src/withdrawal_lists may use src/access.own_volumes
  only src/merges may use src/access.titles_to_merge, src/access.holds_to_merge
  only src/loans may use src/access.volumes_to_lend, src/access.holds_to_serve, src/access.loans_to_edit
