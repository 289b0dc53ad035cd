# Reviews

## 2027-01-07, at b7192cc

**No bug found.** Tried on two built servers with one database:
- 9,000 random steps against a model written for this review: holds, merges, relinks, loans, returns,
  pulls, views, withdrawals, lists and trials. Then 6,000 mixed requests, 32 at a time.
- Every route with no token, a wrong token and each role. Repeats with an `Idempotency-Key`, in turn
  and at once. A server killed during a list, which went whole or not at all, and then a retry.
- Over 500 odd barcodes and readers' codes in paths, Unicode twins of library names, a misspelled or
  mistyped `is_trial`, a loan across a change of clocks, and SQL that breaks the database's rules.
- The largest lists, 500 volumes of 1,000 works each, and `slow/busy_merge.py`.

### For the owner to decide
1. **A list can pass its trial and then fail, while it holds up every library's loans.** North owns
   500 copies of an anthology of 60 works, and sends them all. The trial says in 0.05 s that 499 would
   go. The real list gets 503 after 30 s and withdraws none, though rule 16 promises the same reply.
   A loan and a return of unrelated volumes, sent meanwhile, each waited 29.7 s. README.md names this
   gap. Five lists of 100 do work. Copies that were withdrawn earlier slow a list too: with 12,000
   copies of one work, the first 500 took 0.9 s and the last 500 took 11 s.
2. **`is_trial` in the wrong place is ignored, and the withdrawal is final.** `POST
   /withdrawals?is_trial=true` withdrew its list, and `POST /volumes/F8/withdrawal` with the body
   `{"is_trial": true}` withdrew F8. Nothing promises a trial there, but a misspelled `is_trial` in a
   list's body gets 400. Should these too?
3. **Which copy stays** is still the open question in NOTES.md. With a work's only two copies, M1 and
   M2, in one list, M1 went and M2 got `last_copy`, as it says.

### Where README.md said too much
- A repeat of a hold gets 409 `already_done`, and not its first reply, once a loan has served that
  hold or a merge has dropped it. Nothing is done twice.
- With 800,000 readers in one line, a loan failed with 500, like the view and the merge. With 400,000
  it took 0.4 s. No real line is that long.

The other gaps that it names are as it says: another program can move a hold or add a twin name, and
adding a library fails beside 50,000 very long names.

## 2027-01-07, at 5ec1e8f

**No bug found.** This one looked where the first didn't, on built servers:
- An upgrade from the build before loans (1bf03b1), and a backup and restore, both with a million
  titles and 585,000 volumes. At that size, 910 races of merges, holds, relinks, loans and lists on
  two servers, and a minute of mixed writes from 48 callers, with no 5xx.
- 1,700 cut connections to the database, some at a commit, and an 8 s outage, during 3,000 writes that
  were retried with their keys. None was lost or done twice.
- Searches in seven scripts, with wildcards, and after many merges. Bad `after` and `limit` on every
  list, odd ids, NULs, repeated JSON keys, and a repeat of a merge that dropped a hold.

### For the owner to decide
The first review's three questions are still open. These are new:
1. **Holds that arrive during a large merge can lose their order.** While two titles with 66,000
   readers each were merged, one hold a second was placed on an unrelated title. The five that had to
   wait got places 13, 11, 12, 10 and 9, so the first to ask stood behind one who asked 4 s later. It
   happened in all three merges of that size, on one server. None of those holds had been answered
   yet, and NOTES.md goes by when the depot *took* a hold, so this isn't counted as a bug. But rule 1
   says "the order that they asked". Should a hold that's made to wait keep its turn?
2. **The pulls can fail just after a restore or a first import.** After `pg_restore` of the depot
   above, with about 20,000 holds, `GET /pulls` got 504 after 30 s. In a new depot that was filled
   through the routes, with just 3,000 titles, volumes and holds, it took 8 s. Both fell to 0.2 s or
   less once Postgres had analyzed the tables by itself, within about a minute. README.md doesn't
   say to run `analyze`.
3. **The pulls stay slow if nearly all volumes are in a few titles,** as with runs of journals. With
   250 titles of 1,600 copies each, all waited for, a page took 12 to 14 s. With 500 of 800 it took 2 s.
4. **The first review's slow list can stop reads and holds too.** With 20 moves to other trays waiting
   behind it on one server, an unrelated title's view and a new hold each took 27 s. README.md says
   only that writes to volumes wait.
5. **`requested_at` doesn't always rise along a line.** Of 300 holds sent 32 at a time, 35 had an
   earlier time than the place ahead, by up to 0.06 s. A client should sort by `place`.
