# Reviews

## 2027-01-06, of e0d66bd (links that cost nothing)

**No bug found.**

### What I tried

- 20,000 random scenarios of up to 22 routers, with failures, restarts, chaos and message faults.
  There were 5,000 of each kind below, and all agreed. The first three kinds had free links.
  - Routes and costs after `settle`, against Floyd-Warshall and the sum along each path.
  - The same without `settle`, with links that lose everything in one direction.
  - Every figure of `outages all`, against a separate replay of the trace, which also looked for
    loops and for a route that's traced twice.
  - With no free links, route traces, routes and outages against the build from before the ticket.
- Odd costs, times, ranges, names and line ends. Input through a link, through a pipe and from the
  program itself, output to a full device, and a watch that starts after 300,000,000 hours.
- Networks of about the sizes in README.md's memory table, whose figures held. A free ring and a
  free star of 1,000, and grids of 400 and 1,024 with free links, all recovered from failures.
- Three slips in a scratch copy, with which `stet prove` still passed: an hour added to the limit of
  `expect`, a flow's figures looked up backward, and a record made too strict when a route is lost.
  The program has none of them, but they show where the proofs stop.

### For the owner to decide

README.md or NOTES.md allows each of these, but they could hurt a user. A `;` stands for a new line.

1. **Should a lone carriage return end a line, or be refused?** It only separates words, so a
   comment swallows the commands after it.
   `printf 'link A B # radio\rwatch\rrun 1s\rexpect recovery 0s\r' | ./mesh` prints "no loops in 0
   events" and exits with 0. With `\n` it misses the expectation and exits with 3. U+2028 in a
   comment hides a command too. Such files are rare, and this one is refused without its comment.
2. **Is it all right that the order of a mast's cables can add 4 seconds to an outage?**
   `link A B 0; link A C 0; link A D; link C D; settle; watch; fail A D; settle; expect recovery 15s`
   is missed, with 18.330s. A first asks B, which is a dead end, and asks C only 4 seconds later.
   It's met if the first two lines are swapped, or if the cables cost 1. Of about 8,000 random
   single failures and crashes, 53 gave an outage of about 18 to 20 seconds with free cables, and 16
   did with those at cost 1.
3. **Should `outages` say when flows were cut off, or crossed a lossy link?**
   `link A B; settle; watch; fail A B; run 1h; outages; expect recovery 0s` says "100.00% available"
   and "met", though nothing was delivered all hour. With `lose 50%` in place of the failure, it says
   88.83%, though half of all messages are lost.
4. **Is this tie "broken as today"?** After
   `link A D 2; link A B 0; link B D 2; link A C 1; link C D 1; settle; fail A D; settle; routes A`,
   A reaches D via C, though via B costs the same and was declared first. B's offer is unsafe. The
   old build passed over unsafe ties too, but free links make it happen when the cost hasn't risen.
5. **Should names that look alike be refused?** A soft hyphen (U+00AD), a zero-width joiner (U+200D),
   or `é` written in two ways makes a second router with no warning.
   `printf 'link A B\nlink B\302\255 C\nsettle\npath A C\n' | ./mesh` says that A has no route.
6. **Is a dense free network fast enough under faults?** README.md says that a hundred routers take
   seconds. With 100 that are all linked,
   `settle; lose 20%; repeat 20%; delay 0s..5s; chaos 2m; settle; heal; settle` took 85 seconds and
   10.0 million events at cost 0, against 21 seconds and 3.5 million at cost 1. I stopped it for 200
   at cost 0 after nine minutes, so I haven't seen that run end.

## 2027-01-06, of 772fe8b (a second look)

**One bug found.** The first review mostly checked routes after `settle`, which switches the message
faults off. This one looked at the messages, and at long runs with the faults left on.

### Bug: with a range of delays, a network in which nothing is broken doesn't recover

Take a ring of 20 routers, in which nothing fails and no message is lost:

    { for i in $(seq 0 19); do echo "link $i $(( (i + 1) % 20 ))"; done
      printf '%s\n' 'delay 0s..5s' 'run 1h' watch 'run 10m' outages 'routes 0'; } | ./mesh

**The right answer** is "0 of 380 flows, 100.00% available". SPEC.md lets a router have no route
"for a while", but here nothing has changed for an hour. It's the answer that the program gives if
every message takes the longest time (`delay 5s`), or if `settle` comes before the same `delay`.

**The program said** "380 of 380 flows, 36.60% available". From 11 to 0 there was no route for 584
of the 600 seconds. Router 0 had 9 of its 19 routes, with sequence numbers of about 270. After
`run 24h` it was still 35.97%. Seeds 1 to 5 gave 36% to 40%. The report is true: a replay of the
route trace agrees, and in those ten minutes no message was lost and no neighbor was dropped.

- One restart sets it off in a settled ring. With `settle` before the `delay`, and `restart 0` after
  it, the ring is 42.98% available an hour later. Failing one link for a minute gives 43.22%.
- A larger network needs less. A 10 by 10 grid with `delay 0s..1s` is 63.05% available after 20
  minutes. A ring of 8 and a 4 by 4 grid did recover from a failed link under `delay 0s..5s`.
- It turns seconds of work into minutes. README.md says that a hundred routers take seconds, but
  that 10 by 10 grid took 228 seconds and 35 million events for `delay 0s..5s` and `run 1h`. With
  `delay 5s`, or with `settle` first, it took 2 seconds and 0.4 million.

No loop forms, and `settle` ends it, so nothing that's proved is broken. NOTES.md's rules 5 and 9
don't cover it either, since neither applies while messages are delayed. I count it as a bug because
the rules are meant to cope with stale messages, and no owner would want this of them.

### What else I tried, and found right

- 10,000 random scenarios of up to 8 routers, against a model of the whole simulator in Python. All
  4.8 million lines of `trace messages`, `path` and `settle` agreed. They had fixed delays in one
  direction, total loss and repeats, times within a microsecond of each timer, and routers with
  names such as `all`, `link` and `5%`. I wrote the model after reading the code, so it could find
  slips, but not a poor rule.
- The shares that `lose` and `repeat` give at 1%, 20% and 99%, and the ends and mean of a range of
  delays, over 100 hours each.
- That `chaos` breaks the same things with and without message faults, for 100 seeds.
- 1,000 hours of chaos on 3 routers and 24 hours on 36, both watched, and `delay 1000h`. None took
  more than 13 MB or 9 seconds.
- Extreme and repeated seeds, two files, a folder, an empty path, and closed input and output.

### For the owner to decide

1. **Should many short `chaos` commands break more than one long one?** Each makes a pick at its
   start, so splitting one up to look at routes in between changes the experiment. On that ring,
   `chaos 1m` made 7 failures and crashes, and 600 lines of `chaos 100ms` made 123.
