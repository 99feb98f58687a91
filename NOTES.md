# Notes

## Open questions about the spec
- **May a POST with a good token be refused as a forged form?** The spec says no, but it gets
  `unauthorized` if it has any cookie, isn't labeled as JSON, and comes from another site by its
  `sec-fetch-site` or `origin`. Sending `content-type: application/json` avoids it. The cure is the
  setting `cross_site_writes`, which needs server/origins, a module that our copy of Stet leaves out.
- **Is `Manager-meg` a manager?** "The start of its name, in lower case" could mean that the name is
  lowered first. It isn't: the name has to begin with the lower-case word, which grants less.
- **May a manager assign the current driver once that name has left TOKENS?** R1 says both that a
  driver must be in TOKENS and that assigning the current one succeeds. It gets `unknown_driver`, so
  that the manager learns that nobody can visit the machine.
- **What does a JSON name sent twice mean?** Guessing could book the wrong amount, so a field or a
  coin that's sent twice is `bad_field`. Unknown fields may repeat.
- **May the server library reach further than the spec's Reach?** It prints `ready PORT` on standard
  output, uses the clock and randomness, and obeys settings of its own if they're set, such as HOSTS,
  DATA_THERE and BACKUP_SENT, which names a folder to read. It also answers 412 to a `stet-owner`
  header that doesn't name the caller. These are left, since avoiding them means doing without it.

## Rules that must always hold
1. No item goes unaccounted for. What a machine started with and was given, less what was taken
   out, sold or missing, is what it holds, and no slot holds more than it can.
2. No cent goes unaccounted for. All that was metered is in the machine, in an open bag, or in a
   closed bag's accepted amount and variance.
3. A counter counts blind. They learn nothing of a bag but its seal and state until it's closed and
   they have counted it, and they never count it twice.
4. A visit is booked once however often it's sent, and a seal is used once.
5. What was answered with success is never lost or rewritten. Visits, counts and closed bags stay as
   they are, and a visit is never parted from its bag.
6. Callers do only what their role allows, and a driver reaches only the machines that are theirs
   now.
7. A machine's books follow its visits. Its `seq`, stock, product totals, metered and unbagged cash
   move only with a stored visit, and every bag comes from one.
8. A machine keeps the tolerance and slots that it was created with, and its bags are counted
   against that tolerance. A reassignment changes only its driver, and a reset only its readings.
   Nothing but a reset or a visit to that machine moves its readings.

## Other rules
- A string field with half a surrogate pair, such as `"\ud800"`, is `bad_field`.
- A visit's number in a path is written plainly, so `/visits/01` is `not_found`.
- A query's `after` has to have an id's form. One that's empty or sent twice is `bad_field`, as is
  such a `state`.
- A body over the limit is `too_large` even in a GET. HEAD is answered wherever GET is.
- The server answers under any host name.
- A failure that the spec doesn't list keeps its usual status. Its word is `storage_full` for 507,
  `unavailable` for 503, `internal` for another 5xx, and `bad_request` for broken HTTP or the like.
- A change that's answered with `internal` or `unavailable` may still be stored, wholly, and may show
  only a moment later.
- A token under 16 characters in TOKENS works, but is warned about in the log.
