# Notes

## Open questions
**Can the ten minutes of rule 15 be allowed to grow with the length of the paths?** On the grid, free
links can make a cheapest path of 99 hops: make every row free, and join the rows by free links at
alternate ends. Under `delay 8s`, news needs 13 minutes just to cross it, whatever the routers do.
After a restart in the middle it takes 22 minutes, or 11 under `delay 0s..8s`. Of 2,500 random runs
on the ring and the grid, one took over ten minutes: 12, on a mostly free grid that `chaos` had left
damaged, under `delay 8s`. A fixed delay reorders nothing, so rule 14 forbids speeding those runs up.

## Rules that must always hold
1. Following next hops never leads in a circle, not even for an instant, whatever fails and however
   messages are lost, delayed or repeated.
2. A router never takes a route that could lead back through itself, even if it's left with none.
3. An advertisement that was once unsafe for a router stays unsafe, even after a restart.
4. A router that is offered a route either has a safe one or asks for a fresher number.
5. Once the network settles, connected routers reach each other by a cheapest path, and nobody keeps
   a route to a router that it's cut off from.
6. The simulator never keeps quiet about a loop: it checks after every event, and stops at the first.
7. The same scenario and seed always give the same run.
8. A router that has stopped hearing a neighbor, or hasn't yet heard it, offers it nothing.
9. While some directions lose everything, and there are no other message faults, routers end up with
   the cheapest paths over the links that work both ways, and no other routes, without `settle`.
10. No outage is missed or made up, however brief: the figures are what asking `path` at every
    moment would give.
11. Watching changes nothing. With or without `watch`, `outages` and `expect`, a scenario and seed
    give the same routes, messages and count of events.
12. A run that missed an expectation never exits with 0.
13. After `settle`, each route's cost is exactly the sum of the costs of the links on its path.
14. A scenario keeps exactly its output from one version to the next, if it has at most one `chaos`
    and no message overtakes an earlier one on its link. The exceptions are the refusals of a soft
    hyphen and of a line break inside a comment, and the words of `outages` about flows cut off.
15. Once nothing more fails or restarts, and messages are only repeated or delayed by up to 8
    seconds, routes become the cheapest and stop changing, without `settle`. On a ring of 20 and a
    10 by 10 grid, with or without free links, that takes at most ten minutes (but see above).
16. A restarted router's first update is never taken for an old one, and routers share no clock.
17. Splitting a `chaos` into consecutive shorter ones changes no failure, repair, message or route.

## Other rules that a user would notice
- The whole scenario is read first, so a mistake on any line means that nothing runs.
- Links come before all other commands. For one that appears later, fail it at the start.
- A link's cost is from 0 to 4,294,967,295. Two routers have at most one link, and none has one to
  itself.
- A router's name is any word with no `#` or control characters, and case matters.
- Only ASCII spaces, tabs, form feeds and carriage returns separate words. Any other Unicode white
  space, and U+00AD, U+200B, U+2060 and U+FEFF, are refused with the line and the character's code.
  That's so in names and all other words, but not in comments, or for a leading byte order mark.
- After an odd line end in a comment, "white space" is any that Unicode calls so.
- A line's first refused character is reported ahead of any other mistake on that line.
- The times in `run`, `chaos` and `delay` can add up to at most 300,000,000 hours.
- A healthy link carries a message in 10 ms, and `delay` adds to that.
- A range has exactly two dots. So that a slip isn't read as a fraction, write `0s..0.8s`, and not
  `0s...8s`.
- `lose`, `repeat` and `delay` each replace their earlier setting, and apply to messages that are
  sent afterward. Percentages are whole numbers. Each copy of a repeated message has its own delay.
- A message is lost if its link is down when it leaves or arrives, or its receiver is down when it
  arrives. So a delayed one can outlive an outage or a restart.
- An update that was overtaken is traced as delivered and counted, though its offers are ignored.
- `restart` crashes a running router first. Failing a failed link, restoring a working one and
  crashing a crashed router change nothing, and aren't traced or counted.
- A router that has just started hears nobody, so its first updates withdraw all that it offered.
- Between routes of equal cost, a router keeps its next hop, or else takes the link declared first.
  The number of links doesn't come into it. But only safe offers are compared, and one that ties
  across a link that costs 0 can be unsafe, since the router's own route comes back at that cost.
- `path` reports a failed link as down, whatever it loses. It reports a link that's down or loses
  everything before a crashed router at its far end.
- `settle` leaves failed links and crashed routers as they are.
- `settle` waits for every delayed message, and then for 22 seconds with no change of route and no
  request. The time that it reports leaves out that lull, and its pairs count only running routers.
  It gives up, with exit code 1, after 22 seconds for each router and 44 more, or if a router still
  has something to learn, drop or ask for after the lull.
- For a given seed, `chaos` breaks the same things whatever the message faults are.
- `chaos` may repair what the scenario broke earlier, and leaves down whatever is down at its end.
- Time in `run` or `settle` doesn't shorten the pause that a `chaos` stopped in. What falls due just
  as one `chaos` ends is done, and counted, by the next that lasts any time.
- The count of events is of those that a router handled: timers, messages, crashes and restarts.
- An outage that's going on at `watch` begins there. Being cut off ends an outage, as being
  delivered does, but a change between unrouted and black-holed doesn't.
- Outages are added, ranked and compared with a limit to the microsecond, and only cut to the
  millisecond when printed. So one that prints as `0.000s` misses `expect recovery 0s`.
- Another `watch` forgets the outages, but not that an expectation was missed.
- The time in `expect recovery` doesn't count toward the 300,000,000 hours.
- With no earlier `watch`, a line that begins with `outages` or `expect` is refused for that,
  whatever else is wrong with it, apart from a refused character.
- `outages all` is always every row. A router called `all` can still be named in `outages FROM TO`.
- Counts have commas in sentences, and none in tables.
