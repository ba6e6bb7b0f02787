# Loop-free mesh routing

Routing rules for mesh routers that never form a forwarding loop, and a simulator in which you can
fail links, crash routers, and have messages lost, delayed or repeated. It checks for loops after
every event.

    stet build -o mesh
    ./mesh examples/stale.mesh
    ./mesh --seed 7 examples/chaos.mesh

With no file, it reads the scenario from standard input:

    $ printf '%s\n' 'link A B' 'link B C' 'link A C 5' settle 'fail A B' 'path C A' settle 'path B A' | ./mesh
    [22.230s] settled in 0.230s: 3 pairs connected and reachable, 0 cut off
    [22.230s] C -> B: lost, the link from B to A is down
    [58.570s] settled in 14.340s: 3 pairs connected and reachable, 0 cut off
    [58.570s] B -> C -> A: delivered
    [58.570s] no loops in 157 events

It exits with 0 if all is well, 1 if it finds a loop or the network doesn't recover, 2 for bad
input, and 101 if its output can't be written. A closed pipe, as with `| head`, ends it quietly with
141. The same scenario and seed always give the same run.

No scenario is refused for its size. The work grows faster than the square of the number of routers:
a hundred take seconds, and a thousand can take minutes. Memory grows with that square, and with the
number of routers times the number of links. Messages that are held up by `delay` add to it.

| Network | Memory before anything is sent | Once it has routes |
|-|-|-|
| A ring of 1,000 routers | 120 MB | 190 MB |
| A star of 3,000 | 1 GB | 1.6 GB |
| A grid of 3,000 | 1 GB | 2.2 GB |
| 200 that are all linked | 15 MB | 290 MB |

## Scenarios

A scenario lists its links, and then has a command on each line. `#` begins a comment. Times look
like `250ms`, `30s` or `1h30m`, and only `run`, `chaos` and `settle` move the clock. Outside
comments, a no-break space or a zero-width space is refused, since it would hide in a name.

| Command | What it does |
|-|-|
| `link A B [COST]` | Declares a two-way link and its routers. The cost is 1 unless you give one. |
| `fail A B`, `restore A B` | Takes a link down, or brings it back. The routers aren't told, and only notice the silence. |
| `crash A`, `restart A` | Stops a router, or starts it from what it saved. Its neighbors aren't told. |
| `lose 20% [FROM TO]` | Loses that share of messages, everywhere or in one direction of a link. |
| `repeat 20% [FROM TO]` | Delivers that share of messages twice. |
| `delay 3s [FROM TO]` | Delays messages. A range such as `0s..8s` also reorders them. |
| `run TIME` | Lets time pass. |
| `chaos TIME` | Lets time pass while links and routers fail and recover at random. |
| `heal` | Restores every failed link, and restarts every router that's down. |
| `settle` | Switches off `lose`, `repeat` and `delay`, runs until routes stop changing, and checks that all connected routers reach each other. |
| `routes [A]` | Prints every router's routes, or one router's. |
| `path A B` | Prints where a packet from A to B would go now. It stops at a failed link, or a direction that loses 100%, but not at lesser loss. |
| `trace routes`, `trace messages`, `trace off` | Prints failures and route changes as they happen, or those and every message. |

## The rules

They follow the idea of Babel (RFC 8966), and are in src/safety.stet, routes.stet and router.stet.

- **Advertising.** A router tells the neighbors that it hears its cost to each destination, with
  that destination's sequence number. It does so every 4 seconds, and within 100 ms of any change,
  or of starting to hear a neighbor.
- **Hearing.** A router hears a neighbor from when any update of that neighbor's arrives, until it
  drops that neighbor as silent, or crashes. Requests don't count. The other neighbors get every
  update too, but theirs offers nothing, and is traced as "A tells B it doesn't hear B". So neither
  end goes on using a link that works only one way.
- **Accepting.** For each destination, a router keeps a *record*: the best route that it has ever
  had. A higher number is better, and with the same number a lower cost is. An advertisement is
  *safe* only if it's strictly better than the record, and the router takes the cheapest safe one.
  So records get strictly better along next hops, which can't happen in a circle.
- **Asking.** If a router's cheapest offer is unsafe, and it has no route as cheap, it asks that
  neighbor for a fresher number. The request follows next hops until a router has such a number, or
  the destination raises its own. It's repeated while it's needed, to any one neighbor at most every
  2 seconds.
- **Noticing failures.** A neighbor and its offers are dropped after 14 to 18 seconds of silence.
- **Crashing.** Only the records survive, including the router's own number. They're saved before
  anything that depends on them is sent, and the simulated disk never loses them.

## How sure it is

### Proved

These hold for any network, and any order of timers, crashes, restarts, and delivered, lost and
repeated messages. They take it that routers don't lie, messages aren't corrupted and saved records
aren't lost. They're about calls that return: that nothing panics or runs forever is only tested.
"Safe" means what `is_safe` says, which the code uses too, but the absence of loops doesn't take
that on trust.

**No loops** (src/network.stet)

- Following next hops never leads in a circle.
- A router only uses an advertisement that's safe, and one that was unsafe for it stays unsafe, even
  after a restart.
- A router that crashes is down, and when it restarts it has no routes.

**Advertising and asking** (src/router.stet)

- A router always has the cheapest safe route that it's offered. A neighbor's update replaces that
  neighbor's offers, and no other message changes them or ends its silence.
- It starts out hearing nobody. It hears a neighbor once that neighbor's update arrives, and no
  other message makes it start or stop. It offers nothing to a neighbor that it doesn't hear.
- When its timer fires, it stops hearing the neighbors that have been silent for 14 seconds, and
  drops their offers. It tells those that it still hears all its routes, sends the others an empty
  update, and sets the timer for 4 seconds. A message that changes what it advertises, or whom it
  hears, brings the timer to within 100 ms.
- After its timer fires, it has a route as cheap as any offer, safe or not. Or else, in the last 2
  seconds, it has sent a request to a neighbor with the cheapest offer, for a number that would make
  that offer safe.
- When a neighbor's request arrives, the destination raises its number to the one that's asked for,
  unless it's that high already. A router that has the number sets its timer to within 100 ms. One
  whose route is older passes the request to its next hop, unless it asked that hop for as much in
  the last 2 seconds. One with no route needn't do anything.
- It sends a neighbor no request if it has asked that neighbor for as much in the last 2 seconds,
  unless it has restarted since.

Each of those is about one step of one router. That the steps add up to an answer is only tested.

**The right routes, once it's settled** (src/at_rest.stet)

A network is *at rest* if no update would be news, no router has an offer from across a failed link
or from a crashed router, and none needs a fresher number. In any network at rest:

- Connected routers have routes to each other, and no path is cheaper.
- Following next hops delivers a packet, over working links, at the cost that the route says.
- Nobody has a route to a router that it's cut off from.

`settle` checks on every call that the network is at rest, so these hold whenever it succeeds. That
a network does come to rest is only tested.

**The simulator doesn't keep quiet** (src/monitor.stet, simulator.stet and main.stet)

- After each event, the loop check has every router's present routes. It misses no loop among them,
  to any destination, and makes none up. That proof doesn't rely on the routing rules.
- A loop that it finds ends the run, with no further check, and with exit code 1. A `settle` that
  fails gives 1 too, and otherwise a run gives 0.

The compiler also checks that a run uses no real clock, and no randomness but the seed's.

### Checked in every run

There's no loop after any event. After `settle`, the network is at rest, and a separate search finds
that connected routers reach each other, and that none has a route to one that it's cut off from.

### Only tested

- That a network settles in the time that it's given. Random networks are put through random faults,
  and their routes compared with Floyd-Warshall's.
- That without `settle`, while some directions lose everything, routers end up with the cheapest
  paths over the links that work both ways, and no other routes. That's tested in the same way.
- That the simulator fires timers and delivers messages when it should, and that it carries out each
  command: failing links, crashing and restarting routers, and losing, delaying and repeating
  messages.
- How ties are broken.
- Where `path` says that a packet stops.
- What `chaos` breaks, and that the same seed gives the same run and others don't.
- Reading scenarios, and all that's printed.
