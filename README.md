# Level the Old Hotel

This is a server for a cooperative game that three to six people play by typing lines over TCP. The hotel leans on a ring of jacks, and you see the height and load of just two. Each round, everybody passes one signal, and then everybody pumps in secret. You win by bringing all the jacks within 3 mm of each other, and lose if a wall cracks for the third time.

## A first game
Build the server and start it. It prints `listening on 127.0.0.1:7000`.

    stet build
    tmp/main --listen 127.0.0.1:7000

Open three more terminals, one each for ann, bob and cy, and run `nc 127.0.0.1 7000` in each. Any line-by-line client will do. Then type these lines, a row at a time, from left to right.

| ann | bob | cy |
|-|-|-|
| `join ritz ann` | `join ritz bob` | `join ritz cy` |
| `start` | | |
| `signal low` | `signal high` | `signal even` |
| `pump 3 3` | `pump 0 0` | `pump 1 1` |

This is what ann sees, with `>` added before the lines that she types. Her key, the limits, the heights and the loads vary from game to game. So do the lines after `Heave!`, which say which walls creak or crack, and a gauge may add that the ground sank.

    LEVEL THE OLD HOTEL
    The hotel is sinking, and it takes three to six people to jack it level.
    Type join CREW NAME to meet your friends, as in: join ritz ann. Or type help.
    > join ritz ann
    If you're cut off, connect again and type: rejoin ritz ie8u84ujjwyg
    ann joins the crew.
    Crew: ann. You need 2 more.
    bob joins the crew.
    Crew: ann, bob. You need 1 more.
    cy joins the crew.
    Crew: ann, bob, cy. Type start when all are here.
    > start

    You crawl in under the old hotel. Somewhere overhead, a piano rolls across the ballroom.
    The jacks stand in a ring: ann 1-2, bob 3-4, cy 5-6.
    Bring them all within 3 mm of each other before a wall gives way.

    Round 1. Your corner:
        | wall 6-1 (cy to ann): limit 11 mm
      JACK 1 (left): height 389 mm, load 62 t
        | wall 1-2 (ann): limit 10 mm
      JACK 2 (right): height 396 mm, load 103 t
        | wall 2-3 (ann to bob): limit 10 mm
    Type signal and one of: low, high, even, lift, easy, sinking, quiet.
    > signal low
    ann signals low: "I think I'm low, so I'm coming up."
    bob signals high: "I think I'm high, so I'm waiting for you."
    cy signals even: "I think I'm even with my neighbors."
    The signals are in. Now type pump LEFT RIGHT, each from 0 to 9 mm.
    > pump 3 3
    ann is ready.
    bob is ready.
    cy is ready.

    Heave!
    Wall 1-2 (ann) creaks.

    Round 2. Your corner:
        | wall 6-1 (cy to ann): limit 11 mm
      JACK 1 (left): height 392 mm, load 70 t
        | wall 1-2 (ann): limit 10 mm
      JACK 2 (right): height 399 mm, load 115 t
        | wall 2-3 (ann to bob): limit 10 mm
    Type signal and one of: low, high, even, lift, easy, sinking, quiet.

A jack carries about 100 t on a flat floor, and takes 4 t from a neighbor for each millimeter that it stands above it. So a light jack is low, and working out your neighbors' heights from your loads is the game. Jacks only go up. A wall cracks in each round that ends with its two jacks differing by more than its limit, and the whole crew hears every creak and crack.

Type `look` to see where things stand, and `help` for the rules. Anybody in the crew may `start` a job, or `stop` it and stay together. `leave` takes you out of the crew and `quit` hangs up, and both call the job off for everybody.

## After the first game
**Weather.** For a harder job, type `start storm` or `start gale`. After each round, every wall's limit falls by 1 mm in a storm or 2 mm in a gale, down to 0. The crew shares one prop for each player. Before your signal, a line such as `prop 2-3` adds 4 mm to the limit of one of your three walls. A wall takes one prop in a job.

**Trying again.** Between jobs, anybody may type `retry` for another go at the crew's latest hotel, just as it was dealt, in the same weather and with a full stock of props. It takes the same players and nobody else, and puts each back in their own seat. A newcomer can't stand in, even under the same name. The crew keeps that hotel until `start` deals a new one, or until none of the crew is connected, and then the crew is gone too.

**Coming back.** Keep the `rejoin` line that you get on joining, and show it to nobody. If your connection ends during a job, your seat is kept until the job ends, so connect again and type that line. It also brings you back for a retry, however you left, for as long as the crew keeps your hotel.

After `leave`, a second `join` on the same connection keeps your corner too, but `rejoin` is the safer way back. That `join` ends your old key at once, even if the new one never reaches you. On a new connection, `join` makes you a newcomer.

You're disconnected after 30 minutes in which you type nothing and your crew makes no move, or after 2 minutes if you have never typed at all.

## Before you let others in
To take players from other machines, listen on `0.0.0.0:7000`. There's no sign-in or encryption, and nothing is saved. A determined stranger can fill the server.

Many crews can play at once, and anybody who knows a crew's name can join it between jobs. Nothing lists the crews, so choose a name that's hard to guess. A visitor can block a retry, `start` a new hotel in place of yours, or flood the crew with news until a slow reader is disconnected. A crew that wants to cheat can pass a code by rejoining, since everybody hears each `rejoin`.

## What's proved
Stet proves these for every hotel and every order of moves. `stet prove --list-claims` gives the exact claims.

**The hotel obeys its rules.** The loads add up to the building's weight, and none is negative. A job starts neither level nor cracking. Each player gets one signal and then one pump a round, and nothing moves until all have chosen. A wall cracks exactly when its jacks then differ by more than the limit that its players could see. The job is lost exactly at a wall's third crack, and otherwise won exactly when the floor is level. Weather and props change the limits just as described above, no prop is lost or gained, and no job in weather goes past round 40.

**Secrets stay secret.** All that you're told of a job comes from your own corner and from the news that your whole crew hears. That news holds no gauge, stroke or key, and nobody outside the crew gets it. A refusal holds none of those either, and only you hear yours. No command or lost connection changes another crew. Each hotel and each key comes from fresh random numbers.

**Your seat stays yours.** A `rejoin` gets a seat only with its key, and the connection that it replaces is taken out of the crew and has its commands refused. Being cut off and coming back changes nothing in the job, so long as somebody else stays connected. While the crew keeps its hotel, no way of leaving costs you your corner.

**A retry is the same hotel.** It's accepted exactly when the crew is between jobs and has just that hotel's players. Each gets their own corner as it was dealt, and the same props and strokes give the same results.

The proofs stop in these places:
- They cover the facts that a message is made from, but not its wording, or the few lines that queue it to be sent.
- They start from a command that has been read, and leave out the greeting and the goodbye at a timeout or a shutdown.
- They say nothing of how long a reply takes, or of a panic, as at heights near 2^61 mm.
- They know a player only by their connection and their key. So sharing a key shares that corner, in every try.
- They don't say that keys or gauges can't be guessed. A load gives away the next jack's height to within about 2 mm, and the dealer's generator isn't a cryptographic one.
- That a mover has a seat, that a newcomer has none yet, and that a new key isn't in use in that crew is checked at run time. If it were false, that change would be dropped and its connection ended.

## What's only tested
`stet test --scripts` runs the tests.

The wording is tested by a referee, written apart from the game's code, that watches whole games and expects every byte that each player is sent. A plain model checks who is in which crew as players join, leave, drop out and come back, and when a crew is gone. Other tests cover reading commands, moves that arrive together, news that arrives while you type, the time limits, slow readers and shutdown. They also check that each connection has its own id, that a replaced one stays refused, and that deals and keys vary.

Bots test that the game is fair. In a plain job, careful ones that use only their own gauges and the signals win at least 90 games of 100, and ones that pump at random lose at least 95. A script runs fifty full crews at once on the built server.

## Where things are
In src/, hotel.stet has the physics, deal.stet makes a hotel, and game.stet has the turns, the weather and the props. crew.stet seats the players and keeps their hotel, and key.stet makes their keys. lobby.stet holds the shared state, talk.stet handles a connection, command.stet reads lines, and narrator.stet has the words.

Four files are just for the proofs. secrecy.stet says what each player is sent, refusals.stet when an order is refused, and unchanged.stet what it leaves alone. wear.stet has the proof of 40 rounds. The tests of what players see are in main.tests and scenes/, and NOTES.md has the finer rules.
