# Loop-free mesh routing

In a mesh network, routers reach distant destinations by handing packets to their neighbors. This
project has routing rules that never send a packet in a circle, and a simulator, `mesh`, for trying
them on a network of your own. You can fail links, crash routers, and have messages lost, delayed or
repeated, and then see how long traffic was out.

It's proved that the rules never form a loop, and that once a network has settled, its routes are
the cheapest. That it does settle, and how soon, is only tested. Adding up the outages between two
routers is proved, but finding when they happen is only tested. [How sure it is](#how-sure-it-is)
has the details.

## Fail a link, and see how long traffic was out

You describe a network, and what happens to it, in a text file called a *scenario*. This one,
examples/failed_link.mesh, links three routers and then fails one of the links:

    link A B
    link B C
    link A C 5  # This link costs 5, and the others cost 1.
    settle      # Let the routers find their routes.
    watch       # Start measuring outages.
    fail A B
    run 1m
    path A B
    outages

Build the program with `stet build -o mesh`, and run the scenario:

    $ ./mesh examples/failed_link.mesh
    [22.230s] settled in 0.230s: 3 pairs connected and reachable, 0 cut off
    [82.230s] A -> C -> B: delivered
    [82.230s] outages since 22.230s: 4 of 6 flows, 84.26% available
    from  to  outages  longest    began  black-holed  unrouted
    A     B         1  14.340s  22.230s      14.100s    0.240s
    B     A         1  14.220s  22.230s      13.990s    0.230s
    A     C         1  14.100s  22.230s      14.100s    0.000s
    C     A         1  14.000s  22.230s      13.990s    0.010s
    [82.230s] no loops in 199 events

The times in brackets are simulated, so this takes only an instant. The table has a row for each
direction of traffic that was interrupted. Traffic from A to B was out for 14.340 seconds. For
14.100 of those it was *black-holed*, because A hadn't noticed the failure and still used the dead
link. For the other 0.240 it was *unrouted*, while A waited for a safe route through C.

With no file, `mesh` reads the scenario from standard input. Random faults come from a seed, which
you can choose, as in `./mesh --seed 7 examples/chaos.mesh`. The same scenario and seed always give
the same run. In examples/stale.mesh, a restarted router turns down old news that would make a loop.

The program exits with 0 if all is well, 1 if it finds a loop or the network doesn't recover, 2 for
bad input, 3 if an `expect` was missed, and 101 if its output can't be written. A closed pipe, as
with `| head`, ends it quietly with 141.

## Scenarios

A scenario lists all its links, and then has a command on each line. For a link that should appear
later, fail it at the start. `#` begins a comment. Times look like `250ms`, `30s` or `1h30m`, and
only `run`, `chaos` and `settle` move the clock.

| Command | What it does |
|-|-|
| `link A B [COST]` | Declares a two-way link and its routers. The cost is a whole number from 0 to 4,294,967,295, and is 1 unless you give one. |
| `fail A B`, `restore A B` | Takes a link down, or brings it back. The routers aren't told, and only notice the silence. |
| `crash A`, `restart A` | Stops a router, or starts it from what it saved. Its neighbors aren't told. |
| `lose 20% [FROM TO]` | Loses that share of messages, everywhere or in one direction of a link. |
| `repeat 20% [FROM TO]` | Delivers that share of messages twice. |
| `delay 3s [FROM TO]` | Delays messages. A range such as `0s..8s` also reorders them. |
| `run TIME` | Lets time pass. |
| `chaos TIME` | Lets time pass while links and routers fail and recover at random. Each carries on where the last one stopped, even in the middle of a pause, and counts only its own damage. |
| `heal` | Restores every failed link, and restarts every router that's down. |
| `settle` | Switches off `lose`, `repeat` and `delay`, runs until routes stop changing, and checks that all connected routers reach each other. |
| `routes [A]` | Prints every router's routes, or one router's. |
| `path A B` | Prints where a packet from A to B would go now. It stops at a failed link, or a direction that loses 100%, but not at lesser loss. |
| `trace routes`, `trace messages`, `trace off` | Prints failures and route changes as they happen, or those and every message. |
| `watch` | Starts measuring outages, and forgets any that were measured before. |
| `outages`, `outages all`, `outages FROM TO` | Reports on the time since `watch`, with a row for the ten worst flows, for all that had an outage, or for one. |
| `expect recovery TIME [FROM TO]` | Checks that no outage so far, of any flow or of that one, is longer than TIME. After a miss the run goes on, and exits with 3, unless a loop or a failed `settle` stops it with 1. |

A cost may be 0, as for a cable between two routers on one mast. Such a *free* link adds nothing to
a route's cost, and is otherwise like any other. So a route that costs 0 wins over one that costs 1,
however many links it crosses.

Outside comments, a no-break space, a zero-width space or a soft hyphen is refused, since it would
hide in a name. Names are otherwise compared character by character, so a joiner, or another
spelling of é, makes a different router.

Lines end with LF or CR LF. In a comment, a lone carriage return, U+0085, U+2028 or U+2029 is refused
if anything but white space follows it on that line, since the comment would hide that.

## Outages

A *flow* is an ordered pair of different routers, linked or not. At any moment it's in the first of
these states that fits:

- *delivered*, if `path` would say so;
- *cut off*, unless both ends are running, and are joined by running routers and links that haven't
  failed and lose 100% in neither direction;
- *unrouted*, if `path` would stop for lack of a route;
- *black-holed*, if it would stop for any other reason.

An *outage* is an unbroken stretch in which a flow is unrouted or black-holed. A state that lasts no
time neither makes nor breaks one, and one that's still going on counts up to now. Time counts
during `run`, `chaos` and all of `settle`, including its lull.

The first line counts the flows that had an outage. "Available" is the flows' delivered time,
divided by that plus their outage time, rounded down, or 100.00% with no outage. A row has a flow's
number of outages, its longest, when that began (the earliest, on a tie), and its total time in each
of the two states. The longest outage comes first, and ties go by FROM and then TO, in the order
that routers were first named. The "worst" flow of a miss is the first in that order.

Time that's cut off is no outage, and doesn't affect the percentage, the rows or `expect`. If there
was any, the first line ends with, say, "; 2 flows cut off, for up to 3600.000s". That counts the
flows that spent any time cut off since `watch`, and gives the greatest total for one of them.
`outages FROM TO` looks only at its own flow.

`outages` and `expect` need a `watch` on an earlier line. With `expect`, a scenario becomes a check
that a script can run:

    $ printf '%s\n' 'link A B' 'link B C' 'link A C 5' settle watch 'fail A B' 'run 1m' \
        'expect recovery 20s' 'expect recovery 10s A C' | ./mesh
    [22.230s] settled in 0.230s: 3 pairs connected and reachable, 0 cut off
    [82.230s] recovery within 20.000s: met
    [82.230s] recovery within 10.000s for A to C: missed by 1 flow, worst A to C, out for 14.100s from 22.230s
    [82.230s] no loops in 199 events
    $ echo $?
    3

## The rules

The routers follow the idea of Babel (RFC 8966). Their rules are in src/safety.stet, routes.stet,
router.stet and request_limit.stet.

- **Advertising.** A router tells the neighbors that it hears its cost to each destination, with
  that destination's sequence number. It does so every 4 seconds, and within 100 ms of any change,
  or of starting to hear a neighbor.
- **Hearing.** A router hears a neighbor from when any update of that neighbor's arrives, until it
  drops that neighbor as silent, or crashes. Requests don't count. The other neighbors get every
  update too, but theirs offers nothing, and is traced as "A tells B it doesn't hear B". So neither
  end goes on using a link that works only one way.
- **Ordering.** Each update has a *stamp*: how many times its sender has started, and then how many
  rounds of updates it has sent since. That needs no clock, and the first update after a restart is
  later than all before it. A router ignores an update's offers if it has had a later one from that
  neighbor, even one that it has since dropped. The update still counts for hearing. Stamps are
  never printed.
- **Accepting.** For each destination, a router keeps a *record*: the best route that it has ever
  had. A higher number is better, then a lower cost, and then a lower depth. An advertisement is
  *safe* only if it's strictly better than the record, and the router takes the cheapest safe one.
  So records get strictly better along next hops, which can't happen in a circle.
- **Free links.** Across one of these a router has the same cost as its next hop, so advertisements
  also carry a *depth*: one more than the next hop's across a free link, and 0 across any other.
  While a route's number and cost are the record's, it keeps the record's depth. Depth only decides
  what's safe. It's no part of a cost, breaks no tie between routes, and is never printed.
- **Asking.** If a router's cheapest offer is unsafe, and it has no route as cheap, it asks that
  neighbor for a fresher number. The request follows next hops until a router has such a number, or
  the destination raises its own. It's repeated while it's needed, to any one neighbor at most every
  2 seconds.
- **Noticing failures.** A neighbor and its offers are dropped after 14 to 18 seconds of silence.
- **Crashing.** Two things survive: the records, including the router's own number, and the count of
  its starts. They're saved before anything that depends on them is sent, and the simulated disk
  never loses them. Its neighbors' stamps are forgotten.

## How long recovery takes

Once nothing more fails or restarts, routes become the cheapest and stop changing, even while
messages are repeated or delayed by up to 8 seconds. On the networks that are tested, that takes at
most ten minutes.

Recovery can take longer as paths get longer. On a 10 by 10 grid, make every row's links free, and
join the rows by free links at alternate ends. The cheapest path from one end to the other then has
99 hops, and under `delay 8s` news needs 13 minutes just to cross it. After a restart in the middle,
routes go on changing for about 22 minutes, or 11 under `delay 0s..8s`.

## How sure it is

### Proved

These hold for any network, with or without free links, and any order of timers, crashes, restarts,
and delivered, lost and repeated messages. They take it that routers don't lie, messages aren't
corrupted and what's saved isn't lost. "Safe" means better than the router's record. Their limits
are listed under [Where the proofs stop](#where-the-proofs-stop).

**No loops** (src/network.stet)

- Following next hops never leads in a circle.
- A router only uses an advertisement that's safe, and one that was unsafe for it stays unsafe, even
  after a restart.
- A router that crashes is down, and when it restarts it has no routes.

**Advertising and asking** (src/router.stet and request_limit.stet)

- A router always has the cheapest safe route that it's offered. A neighbor's update replaces that
  neighbor's offers, unless one with a later stamp has arrived since the router started. No other
  message changes them or ends its silence.
- Each round of its updates has a later stamp than the last, even if it has restarted in between.
- It starts out hearing nobody. It hears a neighbor once that neighbor's update arrives, and no
  other message makes it start or stop. It offers nothing to a neighbor that it doesn't hear.
- When its timer fires, it stops hearing the neighbors that have been silent for 14 seconds, and
  drops their offers. It tells those that it still hears all its routes, sends the others an empty
  update, and sets the timer for 4 seconds. A message that changes what it advertises, or whom it
  hears, brings the timer to within 100 ms.
- If its timer leaves it without a route as cheap as its cheapest offer, it asks a neighbor with
  that offer for a number that would make it safe, unless it did so in the last 2 seconds.
- When a neighbor's request arrives, the destination raises its number to the one that's asked for,
  unless it's that high already. A router that has the number sets its timer to within 100 ms. One
  whose route is older passes the request to its next hop, unless the next rule forbids it. One with
  no route needn't do anything.
- Once it has asked a neighbor for a destination's number, it doesn't ask that neighbor for the same
  number or a lower one for 2 seconds, unless it restarts.

**The right routes, once it's settled** (src/at_rest.stet)

A network is *at rest* if no update would be news, no router has an offer from across a failed link
or from a crashed router, and none needs a fresher number. In any network at rest:

- Connected routers have routes to each other, and no path is cheaper.
- Following next hops leads to the destination, over running routers and links that haven't failed.
  Those links' costs add up to exactly the route's cost.
- Nobody has a route to a router that it's cut off from.

`settle` checks on every call that the network is at rest, so these hold whenever it succeeds.

**The simulator doesn't keep quiet** (src/monitor.stet, simulator.stet and main.stet)

- After each event, the loop check has every router's present routes. It misses no loop among them,
  to any destination, and makes none up. That proof doesn't rely on the routing rules.
- A loop that it finds ends the run, with no further check, and with exit code 1. A `settle` that
  fails gives 1 too. Otherwise a run gives 3 if it missed any expectation, and 0 if it didn't.

**Outages** (src/tally.stet, watch.stet, outages.stet, simulator.stet and main.stet)

- Given each change of a flow's state, its figures are exact to the microsecond: its time in each
  state, its number of outages, its longest, and when the first of that length began.
- Given those figures and a limit, an expectation is missed if a flow that it covers had a longer
  outage than the limit, and is met otherwise. The "worst" flow has the longest outage of them all.
- Availability is never rounded up to 100.00%.
- `watch`, `outages` and `expect` change nothing in the simulator but the measurements, and nor does
  the measuring that's done as the clock moves.

The compiler also checks that a run uses no real clock, and no randomness but the seed's.

### Where the proofs stop

- **From your scenario to the output.** That each line is read and carried out as written, with its
  routers, costs and times, and that the answers are printed right, is only tested.
- **Panics.** The proofs are about calls that return. That nothing panics or runs forever is only
  tested.
- **No loops.** It's proved that records are strict enough to keep loops out. That they're no
  stricter than "Accepting" says is only tested.
- **Advertising and asking.** Each proof is about one step of one router. It's only tested that the
  steps add up to an answer, and that two stamps are compared as "Ordering" says.
- **The right routes.** That a network does come to rest is only tested.
- **Outages.** Four things are only tested:
  - finding which state a flow is in, and when that changes;
  - that `expect` is given your limit, and each flow's own figures up to now;
  - adding up the flows for availability;
  - that the rest of the simulator takes no notice of the measurements.

### Checked in every run

There's no loop after any event. After `settle`, the network is at rest, and a separate search finds
that connected routers reach each other, and that none has a route to one that it's cut off from.

### Only tested

Besides those limits of the proofs, these are only tested.

- A network settles in the time that it's given. Random networks are put through random faults, and
  their routes are compared with Floyd-Warshall's.
- Without `settle`, while some directions lose everything, routers end up with the cheapest paths
  over the links that work both ways, and no other routes. That's tested in the same way.
- Without `settle`, while messages are only repeated or delayed by up to 8 seconds, routes become
  the cheapest and stop changing. Random networks of up to 15 routers have ten minutes for it, and
  so do a ring of 20 and a 10 by 10 grid in test/uneven_delays.sh, with and without free links.
- The simulator fires timers and delivers messages when it should, and carries out each command:
  failing links, crashing and restarting routers, losing, delaying and repeating messages, settling,
  watching and checking expectations.
- Ties between routes are broken as NOTES.md says. Only safe offers take part, so an equal one
  across a free link can be passed over even if its link was declared first.
- A trace never repeats a route because only its depth has changed.
- Five full traces are the same as in earlier versions, by the checksums in test/same_runs.sh. Each
  has one `chaos`, and no message that overtakes another on its link.
- `path` says where a packet really stops.
- Each flow's state is the one that `path` gives. Random networks are put through random faults, and
  the figures are compared with asking `path` about every flow between every two events.
- `outages` has the right order of rows, counts of flows, percentage and greatest time cut off.
- A scenario has the same trace, routes and count of events with and without `watch`, and watching
  an hour of chaos on a 10 by 10 grid takes at most five times as long.
- `chaos` breaks and repairs every link and router, and splitting it into shorter ones changes
  nothing.
- The same seed gives the same run, and other seeds don't.

To check it all yourself, run `stet prove --thorough` and `stet test --thorough --scripts`.

## Time and memory

No scenario is refused for its size. The work grows faster than the square of the number of routers:
for a few simulated minutes, a hundred take seconds, and a thousand can take minutes.

Many links and faults add to the work. Under `lose 20%`, `repeat 20%` and `delay 0s..5s`, a hundred
routers that are all linked took about 5 seconds to run `chaos 2m` and settle, 20 seconds for
`chaos 10m`, and 2 minutes for `chaos 1h`, whether their links cost 1 or 0. Two hundred with free
links took a minute for `chaos 2m`.

Memory grows with the square of the number of routers. Messages that are held up by `delay` add to
it, and so do old updates that are kept because later ones were lost.

| Network | Memory before anything is sent | Once it has routes |
|-|-|-|
| A ring of 1,000 routers | 115 MB | 170 MB |
| A star of 3,000 | 1 GB | 1.5 GB |
| A grid of 3,000 | 1 GB | 1.5 GB |
| 200 that are all linked | 15 MB | 20 MB |

`watch` and its reports add about 110 bytes for each ordered pair of routers, or 1 GB for 3,000, and
up to about 40% to the time. Each moment at which a link, a router or a fault changes costs a look
at every pair, so a scenario that does little else is slowed much more. `outages all` builds its table
in memory, which takes 4 GB more for the nine million rows of 3,000 routers.
