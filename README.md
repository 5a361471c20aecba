# Level the Old Hotel

A cooperative game for three to six players, served over TCP. The hotel leans on a ring of jacks, and you see the height and load of just two. Each round, everybody passes one signal from a fixed set, and then everybody pumps in secret. Bring all the jacks within 3 mm of each other before a wall cracks for the third time.

## Running it

    stet build
    tmp/main --listen 127.0.0.1:7000

Each player connects with a line-by-line client, as in `nc 127.0.0.1 7000`. To let other machines in, listen on `0.0.0.0:7000`. There's no sign-in or encryption, and nothing is saved. Connections that never type are closed after 2 minutes, but a determined stranger can still fill the server.

Anybody who knows a crew's name can join it between jobs. Nothing lists the crews, so choose a name that's hard to guess. A visitor can block a retry, `start` a new hotel in place of yours, or flood the crew with news until a slow reader is disconnected. And a crew that wants to cheat can pass a code by rejoining, since everybody hears each `rejoin`.

## Playing

| Type | To |
|-|-|
| `join ritz ann` | join the crew `ritz` as `ann`. Many crews can play at once |
| `start` | start the job, once three to six have joined |
| `start storm`, `start gale` | start a harder job, in that weather |
| `retry` | between jobs, try your latest hotel again |
| `prop 2-3` | in weather, prop one of your three walls, before your signal |
| `signal low` | pass your signal: `low`, `high`, `even`, `lift`, `easy`, `sinking` or `quiet` |
| `pump 5 2` | raise your left jack by 5 mm and your right by 2. Each stroke is 0 to 9 |
| `rejoin ritz KEY` | get your seat back from a new connection, with the key that `join` gave you |
| `stop` | call the job off, and stay in the crew |
| `look`, `help`, `leave`, `quit` | see where things stand, read the rules, leave the crew, or hang up |

    Round 3. Your corner:
        | wall 8-1 (di to ann): limit 10 mm
      JACK 1 (left): height 676 mm, load 41 t, the ground sank 2 mm
        | wall 1-2 (ann): limit 11 mm
      JACK 2 (right): height 684 mm, load 112 t
        | wall 2-3 (ann to bob): limit 12 mm

A jack carries about 100 t on a flat floor, and takes 4 t from a neighbor for each millimeter that it stands above it. So jack 1 is well below di's jack 8, too. But di may be pumping as well.

Keep the `rejoin` line that you get on joining, and show it to nobody. If your connection ends during a job, your seat and your moves are kept until the job ends, so long as somebody in the crew is still connected. The others can wait for you, or `stop`. `leave` and `quit` call the job off for everybody. You're disconnected after 30 minutes in which you type nothing and nobody in your crew starts, retries, props, signals or pumps. A connection that has sent nothing at all gets just 2 minutes.

### Weather and props
After each round of a storm, every wall's limit falls by 1 mm, down to 0. In a gale it falls by 2 mm. A round is judged first, by the limits as they stood at its last signal. At a limit of 0 any difference cracks a wall, so you can't creep on for ever.

The crew shares one prop for each player, and anybody may use any number of them. Type `prop` and one of your three walls, just as your screen writes it, in any round but before your own signal. The wall's limit rises by 4 mm at once, and goes on falling like the others. Its cracks stay. A wall takes one prop in a job, and you can't take it back. Neither weather nor props carry over to the next `start`.

### Trying again
Between jobs, anybody may type `retry` for another go at the hotel of the crew's latest job, whether that was won, lost or stopped. It's just as it was dealt, in the same weather and with a full stock of props, so you can find out whether a better plan works. Retry as often as you like. `start` deals a new hotel, which is then the one to retry, and when a crew is gone, so is its hotel.

A retry takes the same players and nobody else. It puts each back in their own seat, since otherwise somebody would get gauges that another player has read, and the crew keeps that order. If it's refused, it says who has to rejoin or leave.

If you have a corner of that hotel, your key stays good however you left, even by `leave` or `quit`, until `start` deals a new hotel or the crew is gone. A crew is gone when none of it is connected. `rejoin` puts you last in the crew, once there's room and your name is free. If you `join` again on the same connection you keep your corner too, and then only your new key is good. But a newcomer can't stand in for a player who left, even under the same name, and a new connection that uses `join` is a newcomer.

## What's proved
The hotel and the turns:
- The loads on the players' gauges add up to the building's weight, which never changes during a game, and no load is negative.
- Nothing moves until everybody has chosen. Then each jack rises by its own player's stroke, less what its ground settled. Ground settles 1 mm for each 20 t of overload or part of that.
- A wall cracks in a round exactly when its supports differ by more than its limit after all of that. Short of that, it creaks exactly when it's past two thirds of its limit. The round's report says just that, and players see their walls' limits as they stand.
- A player gets one signal and one pump a round, for their own seat, and nobody pumps until everybody has signaled.
- A game is lost exactly when a round leaves a wall with three cracks, and otherwise won exactly when it leaves the floor level.
- A game has three to six players, and starts with no wall past its limit and a floor that isn't level.
- Each start, retry, prop, signal and pump that's accepted is made once, in the player's own crew, and is kept. No command or lost connection changes another crew, and `look` and `help` change none.

Weather and props:
- A job has the weather that was asked for, and keeps it. After a round that doesn't end the job, every limit falls by 1 mm in a storm or 2 mm in a gale, but not below 0, and that cracks nothing. In a plain job no limit ever changes.
- From a round's last signal until its walls are judged, no limit changes. So they're judged by the limits that the players could see at that signal.
- A prop is accepted exactly when there's weather, its player hasn't signaled, the wall is one of their three and has no prop, and the stock isn't empty. It adds 4 mm to that wall's limit, takes one from the stock, and changes nothing else in the job.
- In weather, the props left and the walls propped always add up to the number of players. A plain job has none.
- Whatever the crew does, no job in weather goes past round 40. Nothing counts the rounds to stop it: the walls wear out.

Trying again:
- A retry begins with the job exactly as `start` dealt it, in the same weather: round 1, no report, no crack, no wall propped and a full stock.
- While a crew lasts, only `start` changes the hotel that it can retry. A new crew has none.
- The same props and strokes give the same hotel and the same report, round for round, whatever was signaled and whoever moved first.
- Between jobs, a member's `retry` is accepted exactly when the crew has a hotel and just that hotel's players, in any order. Each is then in the seat of their own corner.
- If it has a hotel and is refused, the refusal names just the players who are away, in the order of their corners and by the names that they last had in the crew. If none is away, it names just the others in the crew, in seat order.
- In every try, each corner goes to the connection that it was dealt to, or else to the one that last took it over by `rejoin` with that player's key. No connection has two.
- No lost connection, `leave`, `quit` or end of a job changes whose a corner is. A lost connection ends a crew only if nobody else in it is connected.
- A start is try 1, and each retry adds one.

Keys and seats:
- Each join makes its key from a fresh random number. A `rejoin` gets a seat only with its player's key, and changes no other seat.
- While a crew keeps a hotel, the key of one of its players who is away is accepted exactly when there's room and their name is free, from any connection that could `join`. They come last, with the name and key that they had.
- A `join` gets a corner only if it's that connection's already, and the new key then replaces the old one.
- A seat has one connection at most. One that's replaced is taken out of the crew, is told goodbye, and has its commands refused.
- Losing your connection leaves the job just as it was, unless nobody else is connected, and then the job is gone. A `rejoin` leaves it just as it was too. So neither gives anybody a second signal or pump.
- However a job ends, nobody who is cut off still has a seat.
- Each start, retry, prop, signal or pump that's accepted tells the whole crew's connections to restart their 30 minutes. No other news does.

The secrets:
- You're shown your own two gauges. Other jacks affect what you see only by the load that they put on yours, the creaks and cracks that everybody hears, and whether the job ends. Strokes that haven't been applied yet don't affect it at all.
- All that you're told of a job comes from your own corner and your crew's news, and nobody outside the crew is told any of it. The news is who came, went, was cut off, came back, stopped the job, propped which wall, signaled or is ready, the weather and the props left, which try it is, and the round's number, creaks, cracks and outcome.
- You're sent your own key when you join, and it's no part of the news. The lists of who is in the crew and who is cut off hold just the names that those players joined with, in seat order.
- A refusal gives away no gauge, stroke or key. It depends only on who is in which crew, whether it has a job and in what weather, who its latest hotel's players are, who has moved, which walls are propped, whether a key fits, and whether the connection was replaced.
- A connection acts only for its own player, and carries only that player's messages. Nobody else hears of their typos or refusals.
- Each `start` seeds the dealer with 64 fresh random bits.

Where the proofs stop:
- They cover the facts that a message is made from, but not its wording, or the few lines that add it to a player's outbox (the text that's waiting to be sent).
- They start from a command that has been read, and leave out the greeting and the goodbye at a timeout or a shutdown.
- They say nothing of how long a reply takes, or of a panic, as at heights near 2^61 mm.
- They know a player only by their connection and their key. So sharing a key shares that corner, in every try.
- They don't say that keys or gauges can't be guessed. A load gives away the next jack's height to within about 2 mm, and the dealer's generator isn't a cryptographic one.

## What's only tested
- The words. A referee, written from the rules and apart from the game's code, watches whole games of three to six over a simulated network, with and without weather, props, retries and lost connections, and expects every byte that each player is sent. narrator.tests has exact cases too.
- That deals vary as NOTES.md says, and don't repeat between starts or after a restart.
- That each connection gets an id of its own, that joining, leaving and rejoining put it in the right crew, that a lost connection removes or cuts off the right player, that those who are connected keep their seats when a job ends, and that a replaced connection goes on being refused until it closes.
- That `leave` and `quit` end a crew and its hotel when its last connected member goes, and no sooner.
- That keys don't repeat, and use every letter and digit.
- That news reaches a player at once, whatever they're in the middle of typing.
- Reading commands and the walls that they name, moves, retries and rejoins that arrive together, the 2 and the 30 minutes themselves, the limit on an outbox, and shutdown.
- That the game is fair. At each crew size, in a plain job, bots that use only their own gauges and the signals win at least 90 games of 100, and bots that pump at random lose at least 95. Without props, the first kind still win some storms, and fewer gales.
- That the built server carries fifty full crews at once, through a job and its retry.

That a mover has a seat in their crew, that a newcomer has none yet, and that a new key isn't in use there already, is checked at run time. If it were false, that change would be dropped and its connection ended.

## Where things are
In src/, hotel.stet has the physics, deal.stet makes a hotel, game.stet has the turns, the weather and the stock of props, crew.stet seats the players and keeps their hotel for a retry, and key.stet makes their keys. lobby.stet holds the shared state, and secrecy.stet says what its claims let each player be sent. talk.stet handles a connection, command.stet reads lines, and narrator.stet has the game's words.
