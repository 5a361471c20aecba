# Level the Old Hotel

A cooperative game for three to six players, served over TCP. The hotel leans on a ring of jacks, and you see the height and load of just two. Each round, everybody passes one signal from a fixed set, and then everybody pumps in secret. Bring all the jacks within 3 mm of each other before a wall cracks for the third time.

## Running it

    stet build
    tmp/main --listen 127.0.0.1:7000

Each player connects with a line-by-line client, as in `nc 127.0.0.1 7000`. To let other machines in, listen on `0.0.0.0:7000`. There's no sign-in or encryption, and nothing is saved.

## Playing

| Type | To |
|-|-|
| `join ritz ann` | join the crew `ritz` as `ann`. Many crews can play at once |
| `start` | start the job, once three to six have joined |
| `signal low` | pass your signal: `low`, `high`, `even`, `lift`, `easy`, `sinking` or `quiet` |
| `pump 5 2` | raise your left jack by 5 mm and your right by 2. Each stroke is 0 to 9 |
| `look`, `help`, `leave`, `quit` | see where things stand, read the rules, leave the crew, or hang up |

    Round 3. Your corner:
        | wall 8-1 (di to ann): limit 10 mm
      JACK 1 (left): height 676 mm, load 41 t, the ground sank 2 mm
        | wall 1-2 (ann): limit 11 mm
      JACK 2 (right): height 684 mm, load 112 t
        | wall 2-3 (ann to bob): limit 12 mm

A jack carries about 100 t on a flat floor, and takes 4 t from a neighbor for each millimeter that it stands above it. So jack 1 is well below di's jack 8, too. But di may be pumping as well.

## What's proved
- The loads on the gauges add up to the building's weight, which never changes during a game, and no load is negative.
- Nothing moves until everybody has chosen. Then each jack rises by its own player's stroke, less what its ground settled, and ground settles exactly when it's overloaded.
- A wall cracks in a round exactly when its supports differ by more than its limit after all of that.
- A player's view of the game holds their own two gauges. It depends on other supports only through the load on the player's own and the cracks that everybody hears, and not at all on strokes that haven't been applied yet.
- A player gets one signal and one pump a round, and nobody pumps until everybody has signaled.
- A game is lost exactly when a round leaves a wall with three cracks, and otherwise won exactly when it leaves the floor level.
- A game has three to six players, and a newly dealt hotel has no wall past its limit and a floor that isn't level.

## What's only tested
- That each connection moves for its own seat and is sent that seat's view, and that the words match the view and the round's report.
- Reading commands, joining and leaving, creaks, how far ground settles, timeouts and shutdown.
- That the game is fair. At each crew size, bots that use only their own gauges and the signals win at least 90 games of 100, and bots that pump at random lose at least 95.
- That the built server carries fifty full crews at once.

## Where things are
In src/, hotel.stet has the physics, deal.stet makes a hotel, game.stet has the turns, and crew.stet seats the players. lobby.stet holds the shared state, talk.stet handles a connection, command.stet reads lines, and narrator.stet has the game's words.
