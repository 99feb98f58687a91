# Vending route cash reconciler

This is an HTTP service for a business that runs vending machines. It shows whether any items or cash
went missing on the way from a machine to the office.

A driver records each visit to a machine, and seals its cash in a bag. The machine's meters say what
that bag should hold. A counter then counts it blind, which means that they aren't told that amount.
If the count is off, another counter recounts the bag. Managers settle the bags that are disputed or
lost, correct mistyped visits, and read each machine's report. SPEC.md has every route and rule, and
NOTES.md has the rules that must always hold and the choices made where the spec is silent.

## Running it
Build the server and start it. It listens on 127.0.0.1, keeps its data in the folder DATA, and prints
`ready` once it's up. TOKENS gives each caller a secret token, and a caller's name begins with their
role.

```sh
stet build
TOKENS=manager-meg:[REDACTED],driver-dan:[REDACTED],counter-cat:[REDACTED] \
  PORT=8080 DATA=data tmp/main
```

### One bag, from its visit to the report
Run these commands in another terminal, on a server that has no data yet. Each is followed by its
answer, with line breaks added. Money is in cents.

Meg, a manager, sets up a machine with 10 items in its one slot. A count may be off by 10 cents.

```sh
curl 127.0.0.1:8080/machines --oauth2-bearer [REDACTED] --json '{
  "id":"m1","driver":"driver-dan","tolerance":10,"cashMeter":0,
  "slots":[{"slot":"A1","capacity":20,"stock":10,"meter":0}]}'
```
```json
{"id":"m1","driver":"driver-dan","tolerance":10,"cashMeter":0,
 "slots":[{"slot":"A1","capacity":20,"stock":10,"meter":0}],"seq":0}
```

Dan, its driver, reads the meters, refills the slot and seals the cash in bag S1. The machine sold 4
items and he finds only 5, so one is missing.

```sh
curl 127.0.0.1:8080/machines/m1/visits --oauth2-bearer [REDACTED] --json '{
  "seq":1,"cashMeter":600,"seal":"S1",
  "slots":[{"slot":"A1","meter":4,"found":5,"removed":1,"added":12}]}'
```
```json
{"machine":"m1","driver":"driver-dan","seq":1,"cashMeter":600,"seal":"S1","metered":600,
 "slots":[{"slot":"A1","meter":4,"found":5,"removed":1,"added":12,"sold":4,"missing":1,"stock":16}],
 "corrections":[]}
```

Cat, a counter, looks up the bag. She can't see where it came from or what it should hold.

```sh
curl 127.0.0.1:8080/bags/S1 --oauth2-bearer [REDACTED]
```
```json
{"seal":"S1","state":"sealed","machine":null,"seq":null,"expected":null,"counts":null,
 "accepted":null,"variance":null,"note":null}
```

She sends how many coins she found of each value. They come to 595, which is close enough to 600. So
the bag is closed as `balanced`, and only now does she see all of it.

```sh
curl 127.0.0.1:8080/bags/S1/counts --oauth2-bearer [REDACTED] --json '{
  "coins":{"100":5,"25":3,"10":2}}'
```
```json
{"seal":"S1","state":"balanced","machine":"m1","seq":1,"expected":600,
 "counts":[{"counter":"counter-cat","coins":{"100":5,"25":3,"10":2},"total":595}],
 "accepted":595,"variance":-5,"note":null}
```

Meg reads the machine's report. It shows the missing item and the 5 cents that the bag was short.

```sh
curl 127.0.0.1:8080/machines/m1/report --oauth2-bearer [REDACTED]
```
```json
{"products":{"opening":10,"added":12,"removed":1,"sold":4,"missing":1,"stock":16},
 "cash":{"metered":600,"unbagged":0,"open":0,"accepted":595,"variance":-5}}
```

## Backups
A backup is taken while the server is stopped. Run these steps in this folder, after `stet build`, as
the user who runs the server. They need Linux, Python 3, tar and gzip. `data` stands for your DATA. A
step that fails prints `error:` and why, and exits with 1.

### Stop the server
Press Ctrl-C in its terminal, or send it SIGTERM with a plain `kill`, and wait until it has exited.
If it had crashed, lost power or been ended by `kill -9`, first start it as usual, wait until it prints
`ready`, and then stop it that way.

### Take a backup
    BACKUP=backups/$(date +%Y-%m-%d-%H%M%S)
    python3 backup.py take data "$BACKUP"

Once it prints `Backed up`, start the server again. The backup is a new folder that only you can read,
and it gets its name only after it has passed the check below. So if this step fails partway, there's
no new backup, and the earlier ones are unharmed. Keep a copy on another disk too: make it with
`cp -a`, which keeps it private on a disk that has permissions, and check the copy.

### Check a backup
Set BACKUP to the one that you want, which `ls backups` lists. The server may be running.

    python3 backup.py check "$BACKUP"

This compares the backup with its checksum, and has the server open a scratch copy. A backup that was
cut short or damaged ends in an error.

### Restore a backup
Stop the server, and set BACKUP to the one that you want. If the server won't start, just go on.

    python3 backup.py restore "$BACKUP" data

Once it prints `Restored`, start the server with the same TOKENS, which a backup doesn't hold. Only
you can read the restored folder. The one that it replaced is kept as `data.replaced-…` until you
remove it. If this step fails, `data` is as it was.

### Limits of a backup
- A copy of a running server's folder isn't a backup, and may not open. The steps refuse to take or
  restore one while the server runs, and the server can't start until they end.
- A folder that was copied incompletely may start without its latest changes, and with no error, since
  it can look just like one that a crash left. To move the data, take a backup and restore it.
- Restoring loses whatever was recorded after the backup.
- A backup holds what DATA held. The check finds any later damage, but earlier damage only if it keeps
  the server from starting.
- Each step needs room for a copy of DATA in /tmp, or in the folder that TMPDIR names, and runs
  tmp/main, or the program that PROGRAM names. A restore also needs to make a folder beside DATA, so
  DATA can't be the top of a disk.
- A step that's interrupted, killed or loses power leaves DATA either as it was or wholly restored. It
  may leave a private `….partial-…` folder, or a `backup-check-…` in /tmp, which you can remove.
- The server isn't told of these backups, so its log still says that it knows of none.

## Limits
- The server holds up to 2,000 machines and 500,000 visits, and SPEC.md has the other caps. With all
  of those visits stored, each of 100 slots, it took about 150 MB of memory and started in under a
  second. A page of one machine's bags took under 10 ms, a backup 11 s and a restore 8 s.
- Even an empty store sets aside about 100 MB of disk.
- A POST that has a cookie, isn't labeled as JSON and comes from another site, by its `sec-fetch-site`
  or `origin`, gets 401 even with a good token. Send `content-type: application/json` to avoid that.
- Data saved before corrections existed has no record of resets. There, a reset is taken to have been
  made just where some reading moved without a visit. So one that only repeated the readings is
  missed, and correcting the visit before it moves those readings too.
- The program from before corrections refuses the data once it holds a correction or a new reset, so
  take a backup first.
- The first start on data from before the `machine` filter indexes its bags, which took 5 s for
  500,000.
- A counter who lists bags by `machine` gets only the closed ones that they counted, since any other
  bag's machine is hidden from them.
- A correction can't change what a closed bag expects, even if a typo left a false loss. That gets
  `bag_closed`, so correct a visit before settling its bag.

## What's proved
Numbers such as P1 and R12 are those of SPEC.md's promises and rules.

Of four functions, for every input:
- **A slot** (P1, src/slots.stet) is accepted exactly when its meter advanced by under 500,000, no
  more were removed than found, and both what was found and what's left fit. Its items then add up.
- **Bagging** (P2, src/cash.stet) neither makes nor loses a cent. A seal takes all of the unbagged
  cash, and without one none is bagged.
- **A count** (P3, src/bags.stet) is allowed exactly when the bag is sealed or up for a recount, and
  the counter is new to it. It balances the bag exactly when it's within tolerance, and a refusal
  changes nothing.
- **A counter's view** (P4, src/bag_views.stet) is the manager's if the bag is closed and they
  counted it, and otherwise only the seal and the state.

Of every change that any route can save (src/rules.stet, which also checks these at run time):
- A machine's totals account for every item and every cent (P5). Its open, accepted and variance
  totals are the sums over its bags.
- No slot is filled past its capacity. A machine's tolerance, slot names, capacities and opening
  stock never change, and a reassignment changes nothing else in it.
- Only a new visit or a correction changes a machine's stock, its product totals, or its metered or
  unbagged cash. Any other change to its readings is recorded as a reset.
- A new visit takes the machine's next `seq`. It changes the stock and totals by just its own figures
  (R2, R5 and R6), and its readings become the machine's.
- A corrected visit keeps its driver, its seal and the readings and stock that it started from. The
  replaced figures are added to its record (src/correction_rules.stet).
- After a correction, the next visit is measured from the new figures. If there's no next visit, the
  machine takes them. A reset in between keeps its readings. The product totals and the metered cash
  change by just as much as those visits did.
- A new visit's seal has no bag yet, and its bag is saved in the same change. Every new bag is such a
  visit's, starts sealed, and expects all of the unbagged cash.
- An open bag changes only by being settled, by one count that's judged against its own machine's
  tolerance, or with a correction to that machine, which leaves its state and counts alone.
- No machine, visit or bag is deleted. A count, a closed bag and an entry in a visit's record never
  change, and a visit changes only when it or the one before it is corrected.

Of each kind of change (src/state.stet), so that refusing everything wouldn't pass:
- A creation, reassignment, reset, new visit or settlement is accepted exactly when the spec allows
  it, and stores the values that it's given. The routes use the spec's six caps.
- A correction that repeats the current figures is accepted and changes nothing. Any other has to pass
  the caps and the rules on meters, slots and stock (R2, R3 and R5). One that passes is stored with
  its figures, manager and note, unless it gets `bag_closed`.
- A reassignment changes only that machine's driver, and a reset only its readings and the record of
  it. A visit or a correction changes no other machine, and a count or a settlement changes nothing
  in a machine but its cash totals.

Of the routes' replies (src/bag_routes.stet, src/machine_routes.stet and src/visit_routes.stet):
- **A counter is shown only a bag's seal and state** (R12), unless it's closed and they counted it.
  That holds when they look at a bag, list bags or count one.
- A refused count gives nothing away. The refusal depends only on whether the bag exists, its state
  and whether that counter has counted it.
- A list of bags with no filter skips none. Showing or listing bags changes nothing that's stored.
- On the routes that are open to drivers, a call about a machine succeeds only for a manager or its
  current driver. A driver's list names only their own machines. A caller's role is one that their
  name starts with.
- If a machine's driver sends a stored visit again, just as it was first sent, they get 200 and
  nothing changes. Anything else with that `seq` is refused.

### Where the proofs stop
- They take the store's and the server's libraries at their word, and say nothing of a call that
  panics, or of how long a reply takes.
- The claims on replies start once the body has been read, and end before the JSON is written. They
  cover today's routes, so a new route that reads bags needs claims of its own.
- For machines and visits, the claims on replies say who is kept out, but not what the others get. A
  route could show a driver another machine's visit, refuse a valid change or leave a machine out of
  a list, and only a test would notice.
- Blind counting is proved of each bag that's shown. That a list gives nothing away by its order, its
  `next` or the bags that a filter picks is only tested.
- The store's rules are about changes. Rows that were saved before a rule was added aren't checked
  again.

### What's checked on every call
The proofs rely on these checks. If one fails, the call panics and nothing is saved.
- Before a correction, the next visit starts from the stock that the corrected one left. If there's no
  next visit, the machine holds that stock.
- A correction touches only its own machine's bags, from that visit on. So it gets `bag_closed` only
  if one of those is closed.
- A machine's list has only that machine's bags, and for a counter only closed ones that they counted.

## What's only tested
- That each route reads its body rightly and passes those values on, that a driver's name is in
  TOKENS, and that a machine, a visit, a report and a count's coins are written out rightly.
  Generated calls are compared with a plain model (P5, src/model.tests).
- Which bag a correction's cash moves in, or whether it's unbagged, and so just when it gets
  `bag_closed`. Also that the books as a whole stay as if each visit had been sent as last corrected
  (P8): the proofs cover one change at a time, and the model replays the machine's whole life.
- That data from before corrections opens, and can be corrected and listed by machine
  (test/old_data.py).
- That a filter finds all the right bags, that a list's order, size and `next` are right, and that
  paging gives no bag twice.
- That a counter learns nothing hidden from any reply as a whole. src/blindness.tests makes the same
  calls on two sets of data that differ only in what's hidden, and compares what counters are sent.
- Crashes, power loss and disk faults during each of the seven kinds of change (P6 and P9), and
  simultaneous calls (P7), in src/faults.tests.
- Everything about backups (R18, P12 and P13). test/backup.py and test/backup_drawn.py run the steps
  above as they're shown, on drawn histories and damaged backups. test/backup_faults.py fails or kills
  backup.py at each of its own writes, syncs and renames, where strace is installed. For a power loss,
  it only checks the order of the syncs.
- Which roles may call each route, and the order of errors. Blind counting rests on this too, since a
  machine, its visits and its report show what a bag should hold.
- Who is let in when a browser or a proxy adds a cookie, an origin or a host name (src/callers.tests).
- That the store can really hold as much as the caps allow. test/all_visits.py stores 500,000 small
  visits in the built program, and test/limits.py reaches four more caps. slow/full.py stores
  500,000 of the largest, and slow/corrections.py 50,000 of the largest corrections. Those two take
  minutes, so the gate doesn't run them.
