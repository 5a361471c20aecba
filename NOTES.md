# Notes

## Open questions about the spec
- **How many supports does a player have?** The spec says "one corner" and "their own supports". Here a corner is two neighboring jacks, each with its own stroke.
- **Does the ground settle before or after the walls are judged?** Here it settles while the crew pumps, under the loads that the gauges showed. So the walls are judged once a round, on the heights that the gauges show next. That means that settling alone can crack a wall, even in a first round where nobody pumps. Judging before it settles would leave cracks to the strokes alone.
- **When does a wall give way?** Here, at its third crack.
- **What if a player drops out of a game?** Here the job is called off. Handing the corner to somebody else would show them another player's gauges.
- **Should a player who is waiting for the others be timed out?** Here they are, after 30 minutes without typing, even if they have made their move, and that calls the job off. The clock could run only while it's their turn.
- **Should a crew be able to keep strangers out?** Here anybody who knows its name may join between jobs. A stranger can then take the free seats, start a job and never move, or join and leave so fast that a member on a slow link falls behind and is disconnected. A password for each crew would stop that.
- **How much may a load tell of a neighbor's gauge?** Here a player can work out the next jack's height to within about 2 mm, which is how a careful crew wins. Shares that varied more would hide it better, and make the game harder.

## Rules that must always hold
1. The loads on all the supports always add up to the building's weight, and none is below zero.
2. A wall cracks only when its two supports differ by more than its limit, judged after all the strokes are applied together.
3. Nobody sees another player's gauges, or knows them from an earlier job.
4. Nobody learns my stroke before choosing their own, and nothing moves until we have all chosen.
5. I get one signal a round, from the fixed set, and all the signals come before any stroke.
6. We win only when the floor is level, and lose only when a wall gives way.
7. No hotel is already won, or already cracking, when we get it.

## Other rules that a player would notice
- Jacks only go up, and a game has no limit on its rounds and no clock on its turns.
- On a flat floor each support carries a hidden 94 to 106 t, so a load isn't an exact guide to the neighbors. One wall moves at most 45 t.
- The lowest support, and about a quarter of the others, start on soft ground that bears 70 to 95 t. It sinks 1 mm a round for each 20 t of overload or part of that, and bears 2 t more for each millimeter that it sinks. Other ground never settles.
- Any support is as likely to be the lowest, and the hotel's overall height varies by hundreds of millimeters, so a seat never says who is low, and a height seldom does. The lowest stands at 200 to 803 mm.
- A wall's limit is 10 to 12 mm. It creaks past two thirds of that, and cracks again in each round that ends past it.
- Signals are heard as they're sent. A signal or a pump can't be taken back.
- The whole crew hears creaks and cracks, but only a jack's own player hears that it settled. Gauges stay secret after the game too.
- Anybody who knows a crew's name may join it between jobs, and any member may start one. Seats go in order of joining. The crew stays together when a job ends.
- Names are 1 to 16 letters, digits, `-` or `_`. Everything typed is read as lower case.
- A mistyped line, or one over 256 bytes, is refused and the connection stays open, since hanging up would end the crew's game. A connection that begins as HTTP is closed.
- A player who sends nothing for 30 minutes, or falls 64 KB behind in reading, is disconnected.
