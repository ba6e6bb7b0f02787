# Reviews

## 2027-01-06, of e0d66bd (links that cost nothing)

**No bug found.**

### What I tried

- 20,000 random scenarios of up to 22 routers, with failures, restarts, chaos and message faults.
  There were 5,000 of each kind below, and all agreed. The first three kinds had free links.
  - Routes and costs after `settle`, against Floyd-Warshall and the sum along each path.
  - The same without `settle`, with links that lose everything in one direction.
  - Every figure of `outages all`, against a separate replay of the trace, which also looked for
    loops and for a route that's traced twice.
  - With no free links, route traces, routes and outages against the build from before the ticket.
- Odd costs, times, ranges, names and line ends. Input through a link, through a pipe and from the
  program itself, output to a full device, and a watch that starts after 300,000,000 hours.
- Networks of about the sizes in README.md's memory table, whose figures held. A free ring and a
  free star of 1,000, and grids of 400 and 1,024 with free links, all recovered from failures.
- Three slips in a scratch copy, with which `stet prove` still passed: an hour added to the limit of
  `expect`, a flow's figures looked up backward, and a record made too strict when a route is lost.
  The program has none of them, but they show where the proofs stop.

### For the owner to decide

README.md or NOTES.md allows each of these, but they could hurt a user. A `;` stands for a new line.

1. **Should a lone carriage return end a line, or be refused?** It only separates words, so a
   comment swallows the commands after it.
   `printf 'link A B # radio\rwatch\rrun 1s\rexpect recovery 0s\r' | ./mesh` prints "no loops in 0
   events" and exits with 0. With `\n` it misses the expectation and exits with 3. U+2028 in a
   comment hides a command too. Such files are rare, and this one is refused without its comment.
2. **Is it all right that the order of a mast's cables can add 4 seconds to an outage?**
   `link A B 0; link A C 0; link A D; link C D; settle; watch; fail A D; settle; expect recovery 15s`
   is missed, with 18.330s. A first asks B, which is a dead end, and asks C only 4 seconds later.
   It's met if the first two lines are swapped, or if the cables cost 1. Of about 8,000 random
   single failures and crashes, 53 gave an outage of about 18 to 20 seconds with free cables, and 16
   did with those at cost 1.
3. **Should `outages` say when flows were cut off, or crossed a lossy link?**
   `link A B; settle; watch; fail A B; run 1h; outages; expect recovery 0s` says "100.00% available"
   and "met", though nothing was delivered all hour. With `lose 50%` in place of the failure, it says
   88.83%, though half of all messages are lost.
4. **Is this tie "broken as today"?** After
   `link A D 2; link A B 0; link B D 2; link A C 1; link C D 1; settle; fail A D; settle; routes A`,
   A reaches D via C, though via B costs the same and was declared first. B's offer is unsafe. The
   old build passed over unsafe ties too, but free links make it happen when the cost hasn't risen.
5. **Should names that look alike be refused?** A soft hyphen (U+00AD), a zero-width joiner (U+200D),
   or `é` written in two ways makes a second router with no warning.
   `printf 'link A B\nlink B\302\255 C\nsettle\npath A C\n' | ./mesh` says that A has no route.
6. **Is a dense free network fast enough under faults?** README.md says that a hundred routers take
   seconds. With 100 that are all linked,
   `settle; lose 20%; repeat 20%; delay 0s..5s; chaos 2m; settle; heal; settle` took 85 seconds and
   10.0 million events at cost 0, against 21 seconds and 3.5 million at cost 1. I stopped it for 200
   at cost 0 after nine minutes, so I haven't seen that run end.
