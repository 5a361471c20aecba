# Notes

## Open questions about the spec
- **How many supports does a player have?** The spec says "one corner" and "their own supports". Here a corner is two neighboring jacks, each with its own stroke.
- **Does the ground settle before or after the walls are judged?** Here it settles while the crew pumps, under the loads that the gauges showed. So the walls are judged once a round, on the heights that the gauges show next.
- **When does a wall give way?** Here, at its third crack.
- **What if a player drops out of a game?** Here the job is called off. Handing the corner to somebody else would show them another player's gauges.

## Rules that must always hold
1. The loads on all the supports always add up to the building's weight, and none is below zero.
2. A wall cracks only when its two supports differ by more than its limit, judged after all the strokes are applied together.
3. Nobody sees another player's gauges.
4. Nobody learns my stroke before choosing their own, and nothing moves until we have all chosen.
5. I get one signal a round, from the fixed set, and all the signals come before any stroke.
6. We win only when the floor is level, and lose only when a wall gives way.
7. No hotel is already won, or already cracking, when we get it.
