# Notes

## Rules that must always hold
1. No item goes unaccounted for. What a machine started with and was given, less what was taken
   out, sold or missing, is what it holds, and no slot holds more than it can.
2. No cent goes unaccounted for. All that was metered is in the machine, in an open bag, or in a
   closed bag's accepted amount and variance.
3. A counter counts blind. They learn nothing of a bag but its seal and state until it's closed and
   they have counted it, and they never count it twice.
4. A visit is booked once however often it's sent, and a seal is used once. Every bag comes from a
   visit, and the two are never parted.
5. Every change is stored wholly or not at all, and one that was answered with success is never
   lost. Counts, closed bags, what a driver first sent and every correction are never rewritten.
6. Callers do only what their role allows, and a driver reaches only the machines that are theirs
   now.
7. A machine's books follow its visits. Its `seq`, readings and stock, its visits' figures and its
   bags' expected amounts are what they would be if each visit had been sent as last corrected, with
   each reset in its place. Nothing else moves them, and a reset moves only the readings.
8. A machine keeps the tolerance and slots that it was created with, and its bags are counted
   against that tolerance. A reassignment changes only its driver.
9. A list only reads. A machine's list of bags never has another machine's bag, and paging through
   it never gives a bag twice.
10. Restoring a backup by README.md's steps gives back everything that was answered with success
    before it, and never just a part, or else ends in an error. A backup or a restore that fails
    harms neither the present data nor an earlier backup.

## Other rules
- Assigning the current driver gets `unknown_driver` once that name has left TOKENS.
- A field or a coin that's sent twice is `bad_field`. Unknown fields may repeat.
- The server library reaches further than the spec's Reach. It prints `ready PORT` on standard
  output, uses the clock and randomness, and obeys settings of its own if they're set, such as HOSTS,
  DATA_THERE and BACKUP_SENT, which names a folder to read. It also answers 412 to a `stet-owner`
  header that doesn't name the caller.
- A string field with half a surrogate pair, such as `"\ud800"`, is `bad_field`.
- A visit's number in a path is written plainly, so `/visits/01` is `not_found`.
- A query's `after` has to have an id's form. One that's empty or sent twice is `bad_field`, as is
  such a `state`.
- A body over the limit is `too_large` even in a GET. HEAD is answered wherever GET is.
- The server answers under any host name.
- A failure that the spec doesn't list keeps its usual status. Its word is `storage_full` for 507,
  `unavailable` for 503, `internal` for another 5xx, and `bad_request` for broken HTTP or the like.
- A change that's answered with `internal` or `unavailable` may still be stored, wholly, and may show
  only a moment later.
- A token under 16 characters in TOKENS works, but is warned about in the log.
- backup.py refuses to replace a backup, to put one inside DATA, or to restore over a folder that holds
  only other things. If DATA is a link, it restores the folder that the link leads to.
- It won't back up a folder whose server has never stopped cleanly. It can't tell a later crash from a
  stop, and then backs up what the next start would find.
