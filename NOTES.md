# Notes

## Open questions
- SPEC.md doesn't say whether a router is told that a link or a neighbor has failed. Here it isn't,
  as on a radio: it only notices the silence. Until then its next hop leads nowhere, which loses
  packets but isn't a loop.
- SPEC.md doesn't say what "settles" means while messages keep getting lost. Here a network can only
  be asked to settle with its message faults switched off. Failed links and crashed routers stay so.

## Rules that must always hold
1. Following next hops never leads in a circle, not even for an instant, whatever fails and however
   messages are lost, delayed or repeated.
2. A router never takes a route that could lead back through itself, even if it's left with none.
3. An advertisement that was once unsafe for a router stays unsafe, even after a restart.
4. A router that is offered a route either has a safe one or asks for a fresher number.
5. Once the network settles, connected routers reach each other by a cheapest path, and nobody keeps
   a route to a router that it's cut off from.
6. The simulator never keeps quiet about a loop: it checks after every event, and stops at the first.
7. The same scenario and seed always give the same run.
