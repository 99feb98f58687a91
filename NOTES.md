# Notes

## Open questions about the spec
None.

## Rules that must always hold
1. No item goes unaccounted for. What a machine started with and was given, less what was taken
   out, sold or missing, is what it holds, and no slot holds more than it can.
2. No cent goes unaccounted for. All that was metered is in the machine, in an open bag, or in a
   closed bag's accepted amount and variance.
3. A counter counts blind. They learn nothing of a bag but its seal and state until it's closed and
   they have counted it, and they never count it twice.
4. A visit is booked once however often it's sent, and a seal is used once.
5. What was answered with success is never lost or rewritten. Counts, closed bags, what a driver
   first sent and every correction stay as they are. Nothing but a correction changes a visit, a
   correction is stored wholly or not at all, and a visit is never parted from its bag.
6. Callers do only what their role allows, and a driver reaches only the machines that are theirs
   now.
7. A machine's books follow its visits. Its readings and stock, its visits' figures and its bags'
   expected amounts are what they would be if each visit had been sent as last corrected, with each
   reset in its place. Its `seq` moves only with a new visit, and every bag comes from one.
8. A machine keeps the tolerance and slots that it was created with, and its bags are counted
   against that tolerance. A reassignment changes only its driver, and a reset only its readings.
   Nothing but a reset, a visit to that machine or a correction of its last one moves its readings.
9. A machine's list of bags never has another machine's bag, and paging through it never gives a bag
   twice.
10. Listing changes nothing.
11. Restoring a backup by README.md's steps gives back everything that was answered with success
    before it, or ends in an error. It never gives back just a part.
12. A backup or a restore that fails harms neither the present data nor an earlier backup.

## Other rules
- A POST with a good token is `unauthorized` if it has any cookie, isn't labeled as JSON, and comes
  from another site by its `sec-fetch-site` or `origin`.
- A name has to begin with its role in lower case, so `Manager-meg` has no role.
- Assigning the current driver gets `unknown_driver` once that name has left TOKENS.
- A field or a coin that's sent twice is `bad_field`. Unknown fields may repeat.
- The server library reaches further than the spec's Reach. It prints `ready PORT` on standard
  output, uses the clock and randomness, and obeys settings of its own if they're set, such as HOSTS,
  DATA_THERE and BACKUP_SENT, which names a folder to read. It also answers 412 to a `stet-owner`
  header that doesn't name the caller.
- A string field with half a surrogate pair, such as `"\ud800"`, is `bad_field`.
- A visit's number in a path is written plainly, so `/visits/01` is `not_found`.
- A query's `after` has to have an id's form. One that's empty or sent twice is `bad_field`, as is
  such a `state`.
- A typo in a visit's cash can't be mended once its bag is closed, even if it left a false loss. That
  gets `bag_closed`, so a manager corrects first and settles afterwards.
- A body over the limit is `too_large` even in a GET. HEAD is answered wherever GET is.
- The server answers under any host name.
- A failure that the spec doesn't list keeps its usual status. Its word is `storage_full` for 507,
  `unavailable` for 503, `internal` for another 5xx, and `bad_request` for broken HTTP or the like.
- A change that's answered with `internal` or `unavailable` may still be stored, wholly, and may show
  only a moment later.
- A token under 16 characters in TOKENS works, but is warned about in the log.
- backup.py refuses to replace a backup, to put one inside DATA, or to restore over a folder that holds
  only other things. If DATA is a link, it restores the folder that the link leads to.
- It won't back up a folder whose server has never stopped cleanly. It can't tell a later crash from a
  stop, and then backs up what the next start would find.
