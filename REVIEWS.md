# Reviews

## 2027-01-07, second review, of commit 6d6c578
**No bug found.** This looked where the review below didn't, on the built program:
- 28,750 random calls against a model, in 25 histories that began on the first program (a3ff6fd) and
  moved back and forth among three later ones, with kills and changes to TOKENS. The program
  from before corrections refused newer data, and left it unharmed.
- Failing writes and syncs, as from a full or broken disk. Calls got 503 or 507, the server recovered
  by itself, and no change was lost or half stored. With a slow disk, no answer showed a visit before
  it was saved.
- 500,000 bags, each counted twice by 16 callers, with STET_MEMORY=128M. One machine's list stayed
  exact meanwhile, and no count or page took over 80 ms.
- 24 kills while 160,000 visits of 100 slots were being stored.
- Races for one seal, for a driver's 500th machine and for a visit's tenth correction. A reassignment
  while the old driver's body was still arriving. A bag that expects 499,999,990,000 cents.
- Chunked, pipelined and cut-off requests, a request inside another's body, JSON 30,000 deep, and odd
  text in notes. 6,000 wrong tokens, 3,000 idle connections, and a log that's full or never read.
- The store's rewrite of its files every eight hours, in a scratch copy that did it every few seconds.

### For the owner to decide
1. **A plain copy of DATA, made while the server is writing, may not open.** Of 12 copies that were
   spread over 6 s under heavy writing, 9 refused to start, with a clear error. The other 3, and 12
   quick ones, had every visit from before the copy began. README.md says to take a backup, but not
   how, so a bad one might be found only when it's needed. I'd have it say to stop the server first.
   The server's log suggests `stet deploy backup`, which needs a release, and which I didn't get to run.

The two points in the review below are still open.

## 2027-01-07, of commit 597840e
**No bug found.** All of this was tried on the built program:
- 40,000 random calls, against a new model that replays each machine's life as SPEC.md says. They had
  wraps, resets, retries, corrections, counts, ids that begin alike and every list filter, with a kill
  or a stop after each 1,000.
- About 200 odd queries, paths, headers and bodies, each role on each route, and odd TOKENS.
- 16 callers at once on four machines, through 20 kills and stops. No answered change was lost.
- 500,000 bags, written in turns by this program and the one from before the `machine` filter, with
  kills during the first start. The lists of six machines were exact, and no page took over 3 ms.
- A machine with 100 slots and 10,000 visits, and ten of the largest corrections.
- A second server on the same folder, a folder reached through a link or replaced while in use, and
  files cut short, removed or damaged. All but the first case below were harmless or gave an error.

### For the owner to decide
1. **A journal that's cut short after a kill loses changes, and the server still starts.** Store 2,000
   visits, kill the server, and cut DATA/state.1 to half its size, as a broken copy might. It starts
   with 1,137 visits, and the log says only that 8 bytes were removed. After a clean stop, the same cut
   keeps it from starting. This is the store's way, and a kill alone lost nothing. README.md says to
   take a backup, but not how.
2. **A counter's list by machine leaves out open bags, with no sign of it.** With S2 sealed at m,
   `GET /bags?machine=m` gives a counter 200 and no items. R17 says so, but the ticket didn't. It's
   still the open question in NOTES.md. Listing S2 would break R12, so I'd keep it.

### Gaps that the owner has accepted, and that are still there
- A visit's cash is typed as 6,000 for 600, and its bag is settled at 600. The correction gets
  `bag_closed`, so the false loss stays for good.
- In data from before corrections, a visit reads 600 and a reset repeats it. Correcting the visit to
  500 moves the machine's reading to 500 too.
- A POST with a good token, a cookie, another site's origin and no JSON label gets 401.
