# Notes

## Rules that must always hold
1. The loads on all the supports always add up to the building's weight, and none is below zero.
2. A wall cracks only when its two supports differ by more than its limit. It's judged after all the strokes are applied together, by just the limit that its players could see at the round's last signal.
3. Nobody sees another player's gauges, or knows them from an earlier job. So on a retry each of us gets our own corner, and never one that another player has read.
4. Nobody learns my stroke before choosing their own, and nothing moves until we have all chosen.
5. I get one signal a round, from the fixed set, and all the signals come before any stroke.
6. We win only when the floor is level, and lose only when a wall gives way.
7. No hotel is already won, or already cracking, when we get it.
8. Only my key gets my seat, and nobody else is ever sent my key, whether I'm in the crew or away. A seat has one connection at most, and one that was replaced sees no later gauge and makes no later move.
9. Being cut off and coming back changes nothing in the job, and never gives me a second signal or pump in a round. While our crew keeps a hotel, no lost connection costs me my corner of it.
10. In weather, the props left and the walls propped always add up to the number of players.
11. Whatever we do, no job in a storm or a gale lasts more than 40 rounds.
12. A retry begins with the hotel exactly as it was dealt, whatever was done to it since, and the same props and strokes give the same results, round for round.

## Other rules that a player would notice
These add to SPEC.md and README.md.

### The hotel
- On a flat floor each support carries a hidden 94 to 106 t, so a load isn't an exact guide to the neighbors. One wall moves at most 45 t.
- The lowest support, and about a quarter of the others, start on soft ground that bears 70 to 95 t. It sinks 1 mm a round for each 20 t of overload or part of that, and bears 2 t more for each millimeter that it sinks. Other ground never settles.
- Any support is as likely to be the lowest, which stands at 200 to 803 mm. So a seat never says who is low, and a height seldom does.
- The ground settles while the crew pumps, under the loads that the gauges showed, and then the walls are judged. So settling alone can crack a wall.
- A wall is dealt a limit of 10 to 12 mm, in any weather, and in a plain job that never changes. It creaks past two thirds of its limit as it stands. A wall that gives way loses the job, even if the floor is level.
- Only a jack's own player hears that it settled. Gauges stay secret after the game too.

### Rounds, weather and props
- A game has no clock on its turns, and nothing cuts a job short at any round.
- Signals are heard as they're sent. A signal, a pump or a prop can't be taken back.
- Weather lowers the limits only if the job goes on, and the report's last line then says so. That cracks nothing by itself. Neither weather nor props carry over to the next `start`.
- Anybody may use any number of the crew's props, in any round. A prop works at once, moves no jack, carries no load and isn't a signal. Its wall keeps its cracks, and its limit goes on falling.
- The whole crew hears who propped which wall and how many props are left, but not the wall's limit.
- In weather, each corner screen gives the weather and the props left, and marks a propped wall. A win says how many props were to spare.

### Crews and retries
- A crew is full at six, for `join` and `rejoin` alike. Seats go in order of joining, until `retry` puts each player back in their own. The crew then keeps that order.
- A player whose connection ends during a job, in any way but `quit`, is cut off. Their moves stand and nobody moves for them. The others are told, and each corner screen names those who are cut off, in seat order, just before its last line.
- However a job ends, those who are cut off then leave the crew, and are announced in seat order just before the crew list. The rest stay together. Between jobs, a lost connection leaves the crew at once.
- A hotel can be retried however its job ended, and any number of times. Rounds count from 1 again. The opening gives the try, where the `start` was try 1, and nothing else mentions it.

### Keys and `rejoin`
- The reply to each `join` begins with a new key, which is 12 lower-case letters and digits and can't be guessed. The key of a player with no corner of the crew's latest hotel is good only while they're in the crew.
- A player is known by their key, and never by their name. A connection that uses somebody else's key is that key's player. The player that it was before is still away, and keeps their key and their corner.
- A connection that leaves and joins that crew again has the corner that it had last, unless a `rejoin` has since taken that corner to another connection.
- For a seat that's still in the crew, `rejoin` works in a job or between jobs, and even while the seat's old connection is open. That one is told and closed. The crew hears only that the player is back. In a job, the player then gets the report of its latest round, if one has ended, just as it was told. Last, they get what `look` shows.
- For a player who is away, `rejoin` puts them last in the crew, with the name and key that they had. The whole crew hears that they're back, and then the crew list. The connection that they left on hears nothing and stays open.

### The order of refusals
- `start` is refused first for anything after it but `storm` or `gale`.
- `retry` is refused for anything after it, with no crew, during a job, if the crew has had no job, if some of the hotel's players are away, and if there are others in the crew. Those who are away are named in the order of their corners, by the names that they last had in this crew, and the others in seat order.
- `prop` is refused for anything but one more word, with no crew or no job, in a plain job, after the player's own signal, if the word isn't one of their three walls just as the screen writes it, if that wall has had its prop, and if the stock is empty.
- `rejoin` is refused for anything but a valid crew name and one more word, if the connection is in a crew already, and if the key is no good there. A crew that doesn't exist gets the same reply as a wrong key. A player who is away is then refused if the crew is full, and if their name is taken, and their key stays good.

### Connections
- Names are 1 to 16 letters, digits, `-` or `_`. Everything typed is read as lower case.
- A mistyped line, or one over 256 bytes, is refused and the connection stays open. A connection that begins as HTTP is closed, and so is one that falls 64 KB behind in reading.
- Any byte starts a connection's 30 minutes again. So does each start, retry, prop, signal or pump that's accepted in its crew, but no other news. One that has sent no byte at all gets the same goodbye for silence after its 2 minutes.
