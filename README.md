# Vending route cash reconciler

An HTTP service that reconciles vending routes. Drivers record refills, meter readings and sealed
cash bags, counters count the bags without knowing what to expect, and managers settle differences.
SPEC.md has the routes and rules, and NOTES.md the choices made where it's silent.

## Running it
    stet build
    PORT=8080 DATA=data TOKENS=manager-meg:[REDACTED],driver-dan:[REDACTED] tmp/main

It listens on 127.0.0.1. Create a machine, visit it, and read its report:

    curl 127.0.0.1:8080/machines --oauth2-bearer [REDACTED] --json '{"id":"m1",
      "driver":"driver-dan","tolerance":10,"cashMeter":0,
      "slots":[{"slot":"A1","capacity":20,"stock":10,"meter":0}]}'
    curl 127.0.0.1:8080/machines/m1/visits --oauth2-bearer [REDACTED] --json '{"seq":1,
      "cashMeter":600,"seal":"S1","slots":[{"slot":"A1","meter":4,"found":5,"removed":1,"added":12}]}'
    curl 127.0.0.1:8080/machines/m1/report --oauth2-bearer [REDACTED]

With all 500,000 visits stored, each of 100 slots, it took about 150 MB of memory and started in
under a second. Even an empty store sets aside about 100 MB of disk.

## What's proved
Of four functions, for every input:
- **A slot** (P1, src/slots.stet) is accepted exactly when its meter advanced by under 500,000, no
  more were removed than found, and both what was found and what's left fit. Its items then add up.
- **Bagging** (P2, src/cash.stet) neither makes nor loses a cent. A seal takes all of the unbagged
  cash, and without one none is bagged.
- **A count** (P3, src/bags.stet) is allowed exactly when the bag is sealed or up for a recount, and
  the counter is new to it. It balances the bag exactly when it's within tolerance, and a refusal
  changes nothing.
- **A counter's view** (P4, src/bag_views.stet) is the manager's if the bag is closed and they
  counted it, and otherwise only the seal and the state.

Of every change that any route can save (src/rules.stet, which also checks these at run time):
- Each machine's totals keep both equations of P5, and its open, accepted and variance totals are
  the sums over its bags.
- No machine, visit or bag is deleted. A visit, a count and a closed bag never change.
- A visit's seal has no bag yet, and its bag is saved in the same change.

These take the store's library at its word.

## What's only tested
- That the routes give those functions the right values, such as the machine's tolerance and the
  caller's name, choose the counter's view for a counter, and write the results into their answers.
- That a report's other totals are the sums over its visits. Generated calls are compared with a
  plain model (P5, src/model.tests).
- Crashes, power loss, disk faults and simultaneous calls (P6 and P7, src/faults.tests).
- Who may call each route, reading bodies, the order of errors, retries, resets and lists.
- The caps. slow/full.py stores all 500,000 visits in the built program, which takes about four
  minutes, and test/limits.py reaches the other three.
