# Notes

## Rules that must always hold
1. Following next hops never leads in a circle, not even for an instant, whatever fails and however
   messages are lost, delayed or repeated. A router turns down any route that could lead back
   through itself, even if it's left with none.
2. A restart makes neither old news look safe nor fresh news look old. An advertisement that was
   once unsafe for a router stays unsafe, and a restarted router's first update is never taken for
   an old one, though routers share no clock.
3. A router that is offered a route either has a safe one or asks for a fresher number.
4. A router that has stopped hearing a neighbor, or hasn't yet heard it, offers it nothing.
5. Once the network settles, connected routers reach each other by a cheapest path, each route's
   cost is exactly the sum of its links' costs, and nobody keeps a route to a router that it's cut
   off from.
6. While some directions lose everything, and there are no other message faults, routers end up with
   the cheapest paths over the links that work both ways, and no other routes, without `settle`.
7. Once nothing more fails or restarts, and messages are only repeated or delayed by up to 8
   seconds, routes become the cheapest and stop changing, without `settle`. That may take longer as
   paths get longer. It takes at most ten minutes for the networks and faults that are tested: the
   ring of 20 and the 10 by 10 grid of test/uneven_delays.sh, with and without free links, and
   random networks of up to 15 routers.
8. The simulator never keeps quiet. It checks for a loop after every event and stops at the first,
   and a run that missed an expectation never exits with 0.
9. The same scenario and seed always give the same run.
10. No outage is missed or made up, however brief: the figures are what asking `path` at every
    moment would give.
11. Watching changes nothing. With or without `watch`, `outages` and `expect`, a scenario and seed
    give the same routes, messages and count of events.
12. Splitting a `chaos` into consecutive shorter ones changes no failure, repair, message or route.

## Other rules that a user would notice
- The whole scenario is read first, so a mistake on any line means that nothing runs.
- Two routers have at most one link, and none has one to itself.
- A router's name is any word with no `#` or control characters, and case matters.
- Only ASCII spaces, tabs, form feeds and carriage returns separate words. Any other Unicode white
  space, and U+00AD, U+200B, U+2060 and U+FEFF, are refused with the line and the character's code.
  That's so in names and all other words, but not in comments, or for a leading byte order mark.
- After an odd line end in a comment, "white space" is any that Unicode calls so.
- A line's first refused space, invisible character or odd line end is reported ahead of any other
  mistake on that line.
- The times in `run`, `chaos` and `delay` can add up to at most 300,000,000 hours.
- A healthy link carries a message in 10 ms, and `delay` adds to that.
- A range has exactly two dots. So that a slip isn't read as a fraction, write `0s..0.8s`, and not
  `0s...8s`.
- `lose`, `repeat` and `delay` each replace their earlier setting, and apply to messages that are
  sent afterward. Percentages are whole numbers. Each copy of a repeated message has its own delay.
- A message is lost if its link is down when it leaves or arrives, or its receiver is down when it
  arrives. So a delayed one can outlive an outage or a restart.
- An update that was overtaken is traced as delivered and counted, though its offers are ignored.
- `restart` crashes a running router first. Failing a failed link, restoring a working one and
  crashing a crashed router change nothing, and aren't traced or counted.
- A router that has just started hears nobody, so its first updates withdraw all that it offered.
- Between routes of equal cost, a router keeps its next hop, or else takes the link declared first.
- `path` reports a failed link as down, whatever it loses. It reports a link that's down or loses
  everything before a crashed router at its far end.
- `settle` leaves failed links and crashed routers as they are.
- `settle` waits for every delayed message, and then for 22 seconds with no change of route and no
  request. The time that it reports leaves out that lull, and its pairs count only running routers.
  It gives up, with exit code 1, after 22 seconds for each router and 44 more, or if a router still
  has something to learn, drop or ask for after the lull.
- For a given seed, `chaos` breaks the same things whatever the message faults are.
- `chaos` may repair what the scenario broke earlier, and leaves down whatever is down at its end.
- Time in `run` or `settle` doesn't shorten the pause that a `chaos` stopped in. What falls due just
  as one `chaos` ends is done, and counted, by the next that lasts any time.
- The count of events is of those that a router handled: timers, messages, crashes and restarts.
- An outage that's going on at `watch` begins there.
- Outages are added, ranked and compared with a limit to the microsecond, and only cut to the
  millisecond when printed. So one that prints as `0.000s` misses `expect recovery 0s`.
- Another `watch` doesn't forget that an expectation was missed.
- The time in `expect recovery` doesn't count toward the 300,000,000 hours.
- With no earlier `watch`, a line that begins with `outages` or `expect` is refused for that,
  whatever else is wrong with it, apart from a refused character.
- `outages all` is always every row. A router called `all` can still be named in `outages FROM TO`.
- Counts have commas in sentences, and none in tables.
