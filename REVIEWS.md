# Reviews

## 2027-01-07, at b7192cc

**No bug found.** Tried on two built servers with one database:
- 9,000 random steps against a model written for this review: holds, merges, relinks, loans, returns,
  pulls, views, withdrawals, lists and trials. Then 6,000 mixed requests, 32 at a time.
- Every route with no token, a wrong token and each role. Repeats with an `Idempotency-Key`, in turn
  and at once. A server killed during a list, which went whole or not at all, and then a retry.
- Over 500 odd barcodes and readers' codes in paths, Unicode twins of library names, a misspelled or
  mistyped `is_trial`, a loan across a change of clocks, and SQL that breaks the database's rules.
- The largest lists, 500 volumes of 1,000 works each, and `slow/busy_merge.py`.

### For the owner to decide
1. **A list can pass its trial and then fail, while it holds up every library's loans.** North owns
   500 copies of an anthology of 60 works, and sends them all. The trial says in 0.05 s that 499 would
   go. The real list gets 503 after 30 s and withdraws none, though rule 16 promises the same reply.
   A loan and a return of unrelated volumes, sent meanwhile, each waited 29.7 s. README.md names this
   gap. Five lists of 100 do work. Copies that were withdrawn earlier slow a list too: with 12,000
   copies of one work, the first 500 took 0.9 s and the last 500 took 11 s.
2. **`is_trial` in the wrong place is ignored, and the withdrawal is final.** `POST
   /withdrawals?is_trial=true` withdrew its list, and `POST /volumes/F8/withdrawal` with the body
   `{"is_trial": true}` withdrew F8. Nothing promises a trial there, but a misspelled `is_trial` in a
   list's body gets 400. Should these too?
3. **Which copy stays** is still the open question in NOTES.md. With a work's only two copies, M1 and
   M2, in one list, M1 went and M2 got `last_copy`, as it says.

### Where README.md said too much
- A repeat of a hold gets 409 `already_done`, and not its first reply, once a loan has served that
  hold or a merge has dropped it. Nothing is done twice.
- With 800,000 readers in one line, a loan failed with 500, like the view and the merge. With 400,000
  it took 0.4 s. No real line is that long.

The other gaps that it names are as it says: another program can move a hold or add a twin name, and
adding a library fails beside 50,000 very long names.
