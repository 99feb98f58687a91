# Vending route cash reconciler

This is an HTTP service for a business that runs vending machines. It shows whether any items or cash
went missing on the way from a machine to the office.

A driver records each visit to a machine, and seals its cash in a bag. The machine's meters say what
that bag should hold. A counter then counts it blind, which means that they aren't told that amount.
If the count is off, another counter recounts the bag. Managers settle the bags that are disputed or
lost, correct mistyped visits, and read each machine's report. SPEC.md has every route and rule, and
NOTES.md has the rules that must always hold and the choices made where the spec is silent.

## Running it
Build the server and start it. It listens on 127.0.0.1, keeps its data in the folder DATA, and prints
`ready` once it's up. TOKENS gives each caller a secret token, and a caller's name begins with their
role.

```sh
stet build
TOKENS=manager-meg:[REDACTED],driver-dan:[REDACTED],counter-cat:[REDACTED] \
  PORT=8080 DATA=data tmp/main
```

### One bag, from its visit to the report
Run these commands in another terminal, on a server that has no data yet. Each is followed by its
answer, with line breaks added. Money is in cents.

Meg, a manager, sets up a machine with 10 items in its one slot. A count may be off by 10 cents.

```sh
curl 127.0.0.1:8080/machines --oauth2-bearer [REDACTED] --json '{
  "id":"m1","driver":"driver-dan","tolerance":10,"cashMeter":0,
  "slots":[{"slot":"A1","capacity":20,"stock":10,"meter":0}]}'
```
```json
{"id":"m1","driver":"driver-dan","tolerance":10,"cashMeter":0,
 "slots":[{"slot":"A1","capacity":20,"stock":10,"meter":0}],"seq":0}
```

Dan, its driver, reads the meters, refills the slot and seals the cash in bag S1. The machine sold 4
items and he finds only 5, so one is missing.

```sh
curl 127.0.0.1:8080/machines/m1/visits --oauth2-bearer [REDACTED] --json '{
  "seq":1,"cashMeter":600,"seal":"S1",
  "slots":[{"slot":"A1","meter":4,"found":5,"removed":1,"added":12}]}'
```
```json
{"machine":"m1","driver":"driver-dan","seq":1,"cashMeter":600,"seal":"S1","metered":600,
 "slots":[{"slot":"A1","meter":4,"found":5,"removed":1,"added":12,"sold":4,"missing":1,"stock":16}],
 "corrections":[]}
```

Cat, a counter, looks up the bag. She can't see where it came from or what it should hold.

```sh
curl 127.0.0.1:8080/bags/S1 --oauth2-bearer [REDACTED]
```
```json
{"seal":"S1","state":"sealed","machine":null,"seq":null,"expected":null,"counts":null,
 "accepted":null,"variance":null,"note":null}
```

She sends how many coins she found of each value. They come to 595, which is close enough to 600. So
the bag is closed as `balanced`, and only now does she see all of it.

```sh
curl 127.0.0.1:8080/bags/S1/counts --oauth2-bearer [REDACTED] --json '{
  "coins":{"100":5,"25":3,"10":2}}'
```
```json
{"seal":"S1","state":"balanced","machine":"m1","seq":1,"expected":600,
 "counts":[{"counter":"counter-cat","coins":{"100":5,"25":3,"10":2},"total":595}],
 "accepted":595,"variance":-5,"note":null}
```

Meg reads the machine's report. It shows the missing item and the 5 cents that the bag was short.

```sh
curl 127.0.0.1:8080/machines/m1/report --oauth2-bearer [REDACTED]
```
```json
{"products":{"opening":10,"added":12,"removed":1,"sold":4,"missing":1,"stock":16},
 "cash":{"metered":600,"unbagged":0,"open":0,"accepted":595,"variance":-5}}
```

## Backups
A backup is taken while the server is stopped. Run these steps in this folder, after `stet build`, as
the user who runs the server. They need Linux, Python 3, tar and gzip. `data` stands for your DATA. A
step that fails prints `error:` and why, and exits with 1.

### Stop the server
Press Ctrl-C in its terminal, or send it SIGTERM with a plain `kill`, and wait until it has exited.
If it had crashed, lost power or been ended by `kill -9`, first start it as usual, wait until it prints
`ready`, and then stop it that way.

### Take a backup
    BACKUP=backups/$(date +%Y-%m-%d-%H%M%S)
    python3 backup.py take data "$BACKUP"

Once it prints `Backed up`, start the server again. The backup is a new folder that only you can read,
and it gets its name only after it has passed the check below. So if this step fails partway, there's
no new backup, and the earlier ones are unharmed. Keep a copy on another disk too: make it with
`cp -a`, which keeps it private on a disk that has permissions, and check the copy.

### Check a backup
Set BACKUP to the one that you want, which `ls backups` lists. The server may be running.

    python3 backup.py check "$BACKUP"

This compares the backup with its checksum, and has the server open a scratch copy. A backup that was
cut short or damaged ends in an error.

### Restore a backup
Stop the server, and set BACKUP to the one that you want. If the server won't start, just go on.

    python3 backup.py restore "$BACKUP" data

Once it prints `Restored`, start the server with the same TOKENS, which a backup doesn't hold. Only
you can read the restored folder. The one that it replaced is kept as `data.replaced-…` until you
remove it. If this step fails, `data` is as it was.

### Limits of a backup
- A copy of a running server's folder isn't a backup, and may not open. The steps refuse to take or
  restore one while the server runs, and the server can't start until they end.
- A folder that was copied incompletely may start without its latest changes, and with no error, since
  it can look just like one that a crash left. To move the data, take a backup and restore it.
- Restoring loses whatever was recorded after the backup.
- A backup holds what DATA held. The check finds any later damage, but earlier damage only if it keeps
  the server from starting.
- Each step needs room for a copy of DATA in /tmp, or in the folder that TMPDIR names, and runs
  tmp/main, or the program that PROGRAM names. A restore also needs to make a folder beside DATA, so
  DATA can't be the top of a disk.
- A step that's interrupted, killed or loses power leaves DATA either as it was or wholly restored. It
  may leave a private `….partial-…` folder, or a `backup-check-…` in /tmp, which you can remove.
- The server isn't told of these backups, so its log still says that it knows of none.

## Limits
- The server holds up to 2,000 machines and 500,000 visits, and SPEC.md has the other caps. With all
  of those visits stored, each of 100 slots, it took about 150 MB of memory and started in under a
  second. A page of one machine's bags took under 10 ms, a backup 11 s and a restore 8 s.
- Even an empty store sets aside about 100 MB of disk.
- A POST that has a cookie, isn't labeled as JSON and comes from another site, by its `sec-fetch-site`
  or `origin`, gets 401 even with a good token. Send `content-type: application/json` to avoid that.
- Data saved before corrections existed has no record of resets. There, a reset is taken to have been
  made just where some reading moved without a visit. So one that only repeated the readings is
  missed, and correcting the visit before it moves those readings too.
- The program from before corrections refuses the data once it holds a correction or a new reset, so
  take a backup first.
- The first start on data from before the `machine` filter indexes its bags, which took 5 s for
  500,000.
- A counter who lists bags by `machine` gets only the closed ones that they counted, since any other
  bag's machine is hidden from them.
- A correction can't change what a closed bag expects, even if a typo left a false loss. That gets
  `bag_closed`, so correct a visit before settling its bag.

## What's proved
`stet prove --thorough` proves these for every input:
- **No change loses an item or a cent.** A machine's totals go on adding up, its cash totals match
  its bags, and no slot is filled past its capacity.
- **A visit is booked once, by its own figures.** Its seal is new, and its bag expects all of the
  machine's unbagged cash. Sending the visit again changes nothing.
- **Counting is blind.** When a counter looks up, lists or counts bags, they're shown only each
  one's seal and state, unless it's closed and they counted it. A refused count gives nothing away.
- **A count is judged fairly.** A counter counts a bag at most once, and balances it exactly when
  the total is within its machine's tolerance.
- **History stays.** No machine, visit or bag is deleted, and counts and closed bags never change. A
  visit changes only when it or the one before it is corrected, and replaced figures stay on record.
- **A correction carries forward.** The next visit is measured from the new figures, or the machine
  takes them if there's no next visit. A reset in between keeps its readings.
- **Drivers keep to their own machines** on the routes that are open to them.
- **The store accepts what the spec allows, and nothing else,** when it's given a new machine, a
  reassignment, a reset, a visit, a count or a settlement.

The proofs trust Stet's own libraries. They begin after a request has been read and end before its
answer is written, and they say nothing of a call that panics. They cover each change, and don't check
the data that's already stored.

Three things are checked on every call, which fails and saves nothing if one is false. A correction
starts from stocks that agree with one another, it touches only its own machine's bags, and a machine's
list has only that machine's bags that the caller may see.

## What's only tested
`stet test --thorough --scripts` tests the rest, partly by comparing the server with a plain model:
- Requests are read rightly, answers have the right contents, and errors come in the spec's order.
- Each route lets in only its own roles, and a machine's driver has to be in TOKENS. Blind counting
  relies on those roles, since a machine's visits and its report show what a bag should hold.
- Lists are filtered, ordered and paged rightly, and none of that tells a counter anything hidden.
- A correction's cash goes to the right bag, so only the right closed bags refuse it. After many
  corrections, the books are as if each visit had been sent as last corrected.
- Changes survive crashes, power loss and disk faults, and calls made at once act as if made in turn.
- Data from before corrections still opens, and the example above gives the answers shown.
- Backups work by the steps above, even if one is damaged or a step fails partway. Those failures are
  tried only where strace is installed, and for a power loss only the order of the syncs is checked.
- The store holds as much as the caps allow. The two largest trials take minutes, so they're in slow/
  and are run by hand.
