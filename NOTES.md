# Notes

## Open questions about the spec
- Is a crew of five ever full? Case 4 of the ticket "Don't lose our hotel when somebody drops out" has `rejoin` told so when the crew is bob, cy, zed, ann and di. But its rule says "as `join` is", which takes six, and at five a crew of six could never get a player back (rule 16). So a crew is full at six, and that `rejoin` is told that the name is taken.
- Who is a player that leaves, and then uses somebody else's key on the same connection? For now they're that key's player, and their own is still away, with their key still good. Otherwise a visitor's key would get a player's corner. If they leave and `join` again, they have the corner that the connection had last, unless it was taken up elsewhere.

## Rules that must always hold
1. The loads on all the supports always add up to the building's weight, and none is below zero.
2. A wall cracks only when its two supports differ by more than its limit, judged after all the strokes are applied together.
3. Nobody sees another player's gauges, or knows them from an earlier job.
4. Nobody learns my stroke before choosing their own, and nothing moves until we have all chosen.
5. I get one signal a round, from the fixed set, and all the signals come before any stroke.
6. We win only when the floor is level, and lose only when a wall gives way.
7. No hotel is already won, or already cracking, when we get it.
8. Only my key gets my seat, and nobody else is ever sent my key, whether I'm in the crew or away.
9. A seat has one connection at most. One that was replaced sees no later gauge and makes no later move.
10. Being cut off and coming back changes nothing in the job, and never gives me a second signal or pump in a round.
11. A wall is judged by just the limit that its players could see when the round's last signal was given.
12. In weather, the props left and the walls propped always add up to the number of players.
13. Whatever we do, no job in a storm or a gale lasts more than 40 rounds.
14. A retry begins with the hotel exactly as it was dealt, whatever was done to it since.
15. On a retry, the same props and strokes give the same results, round for round.
16. While our crew keeps a hotel, no lost connection costs me my corner of it.
17. On a retry each of us gets our own corner, and never one that another player has read.

## Other rules that a player would notice
- Jacks only go up, and a game has no clock on its turns. Nothing cuts a job short at any round: one in weather ends because its walls wear out.
- On a flat floor each support carries a hidden 94 to 106 t, so a load isn't an exact guide to the neighbors. One wall moves at most 45 t.
- The lowest support, and about a quarter of the others, start on soft ground that bears 70 to 95 t. It sinks 1 mm a round for each 20 t of overload or part of that, and bears 2 t more for each millimeter that it sinks. Other ground never settles.
- Any support is as likely to be the lowest, and the hotel's overall height varies by hundreds of millimeters, so a seat never says who is low, and a height seldom does. The lowest stands at 200 to 803 mm.
- The ground settles while the crew pumps, under the loads that the gauges showed, and then the walls are judged. So settling alone can crack a wall.
- Working out a neighbor's height from your own load is the game, and isn't seeing their gauge.
- A wall is dealt a limit of 10 to 12 mm, in any weather. It creaks past two thirds of its limit as it stands, and cracks again in each round that ends past it. A wall that gives way loses the job, even if the floor is level.
- `start` with anything after it but `storm` or `gale` is refused for that, ahead of its other refusals. Neither weather nor props carry over to the next `start`.
- Between jobs, any member may `retry` the hotel of the crew's latest job, however that ended, and as often as they like. It has the same weather and a full stock of props, and rounds count from 1. The opening gives the try, where the `start` was try 1, and nothing else mentions it. When a crew is gone, so is its hotel.
- `retry` is refused, in this order: for anything after it, with no crew, during a job, if the crew has had no job, if some of the hotel's players are away, and if there are others in the crew. Those who are away are named in the order of their corners, by the names that they last had in this crew, and the others in seat order.
- For a retry, a player is known by their key, and never by their name. One who leaves and joins that crew again on the same connection keeps their corner, and then only their new key is good.
- In weather, a round is judged first. Then, if the job goes on, every limit falls, never below 0, and the report's last line says so. Weakening cracks nothing by itself.
- A propped wall keeps its cracks, and its limit goes on falling. A prop can't be taken back, moves no jack, carries no load and isn't a signal. The whole crew hears who propped which wall and how many props are left, but not the wall's limit.
- `prop` is refused, in this order: for anything but one more word, with no crew or no job, in a plain job, after the player's own signal, if the word isn't one of their three walls just as the screen writes it, if that wall has had its prop, and if the stock is empty.
- In weather, each corner screen gives the weather and the props left, and marks a propped wall. A win says how many props were to spare.
- Signals are heard as they're sent. A signal or a pump can't be taken back.
- The whole crew hears creaks and cracks, but only a jack's own player hears that it settled. Gauges stay secret after the game too.
- Anybody who knows a crew's name may join it between jobs, with no password, and any member may start one. Seats go in order of joining, until `retry` puts each player back in their own. The crew then keeps that order.
- The reply to a `join` begins with that player's key, which is 12 lower-case letters and digits and can't be guessed. It's new at each join, and good while its player is in the crew. If they have a corner of the crew's latest hotel, it stays good however they left, until `start` deals a new hotel or the crew is gone.
- A player whose connection ends during a job, in any way but `quit`, is cut off and keeps their seat. Their moves stand and nobody moves for them. The others are told, and each corner screen names those who are cut off, in seat order, just before its last line.
- Between jobs, a lost connection leaves the crew. When no member is still connected, the crew and its job are gone.
- For a seat that's still in the crew, `rejoin` works in a job or between jobs, and even while the seat's old connection is open. That one is told and closed, and no more of its lines are carried out. The crew hears only that the player is back. The player then gets the report of this job's latest round, if one has ended, just as it was told, and what `look` shows. Between jobs there's no report.
- `rejoin` with an absent player's key puts them last in the crew, with the name and key that they had. The whole crew hears that they're back, and then the crew list. Their corner is then that connection's alone. The one that they left on hears nothing and stays open.
- `rejoin` is refused first for anything but a valid crew name and one more word, then if the connection is in a crew already, and then if the key is no good there. A crew that doesn't exist gets the same reply as a wrong key. An absent player is then refused if the crew is full, and then if their name is taken, and their key stays good.
- Any member may call the job off by `stop`, and stay in the crew. `leave` and `quit` call it off too.
- However a job ends, those who are cut off then leave the crew, and are announced in seat order just before the crew list. The rest stay together.
- Names are 1 to 16 letters, digits, `-` or `_`. Everything typed is read as lower case.
- A mistyped line, or one over 256 bytes, is refused and the connection stays open. A connection that begins as HTTP is closed.
- A connection that has sent no byte at all gets the goodbye for silence after 2 minutes.
- From their first byte, a player who sends nothing for 30 minutes, or falls 64 KB behind in reading, is disconnected. The 30 minutes also start again at each start, retry, prop, signal or pump that's accepted in their crew, but at no other news.
