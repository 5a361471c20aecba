# Reviews

## 2027-01-06, after `retry` (a433d96)
**No bug found.**

### What I tried
All of this was against the built server, on real sockets.
- 2,400 jobs of three to six players, plain and in weather, with each hotel played three times. A checker of my own followed the loads, heights, limits, creaks, cracks and losses. Retries gave the same screens and reports word for word, with the moves in another order, other signals, visitors in between and 18,000 rejoins.
- Six players sending `retry` at once, 500 times. One job started each time.
- Lines of 256 bytes, 257 bytes and 5 MB, CRLF, NUL, bytes that aren't text, HTTP and words like it, and a half-closed connection.
- A burst of 30,000 `stop` and `retry` pairs, which took about 3 s and dropped no reader. A player who didn't read was cut off after a minute, and could rejoin.
- 2,489 full crews at once, up to the limit on connections, and then a shutdown.
- The 30 minutes, on a real clock. An accepted `retry` restarted everybody's, and a refused one only its sender's.

### For the owner to decide
Each of these follows NOTES.md, but can cost a crew the hotel that it wanted to retry. In each, ann, bob and cy have played a job in `ritz`.
1. **A lost connection loses the hotel for good.** ann pumps and is cut off, and that round loses the job. Or her connection drops while they talk it over afterwards. Her key now gets `Sorry, no seat there has that key.` She joins again as `ann`, and `retry` gets `Sorry, there's no hotel to try again. Type start.`, though the same three are in the crew. The ticket names only a crew of the wrong size, or with no job yet. Should her key get her corner back for as long as the hotel is kept?
2. **The refusal advises the one thing that throws the hotel away.** ann types `leave` and joins again, so the seats are bob, cy, ann. `retry` gets that same `Type start.` But the hotel is still there: once bob and cy also leave and join again, `retry` works. It's the same while a visitor is in the crew. Should the refusal say what's in the way, or should `retry` put players back in their own seats?
3. **A visitor can block or replace the hotel.** While zed is in the crew, `retry` is refused, and nobody can remove him. If he types `start` and `leave`, the hotel is gone. Crews have no passwords by the owner's choice, but that was made before they had a hotel to lose.

### Noticed
In three runs of one heavy load, which ended with the player who didn't read, each new connection then waited about 20 ms for its greeting, where it usually waits under 1 ms. No reply was wrong. Shorter loads didn't repeat it, and I didn't find the cause.

## 2027-01-06, a second look (f26f717)
**No bug found.** The three questions above are still open.

### What I tried
All of this was against the built server, on real sockets.
- 337,000 random commands and lost connections, from nine connections in two crews, against a model of my own. Lines came in pieces, in mixed case and padded to 256 bytes, and keys were shared, stale or another crew's. The model checked each refusal, who heard anything, the seats, the tries and each retry's first screens. No key reached another player, and all 2,268 `Cut off:` lines, which the proofs take on trust, named just the right players.
- Whether a hotel can be hopeless, so that `retry` is wasted on it. Bots that shared their gauges won all 7,200 that were dealt in weather, of which 6,150 were gales for six. They needed retries for 46.
- A connection that ends partway through `quit`, `stop` or a move, which then isn't carried out, or just after a whole one, which is.
- The 30 minutes on a real clock, with half a line or half an overlong line typed, and with news that restarts the clock and news that doesn't.
- Odd walls and strokes, and odd first lines: capitals, a byte-order mark, telnet's options and a bare CR.
- Up to 3,000 strangers joining and leaving one crew at once, which dropped no member who read at full speed.
- 96,000 connections and 24,000 crews that came and went. Memory stayed at 3 MB, and a greeting took 0.1 ms, so that load doesn't bring on the 20 ms noticed above.
- A full server, a shutdown during a job, and an old key after a restart.

### For the owner to decide
In each, ann, bob and cy are in `ritz`.
1. **A visitor can get a player on a slow link disconnected, which loses the hotel.** Between jobs, ann reads 100 KB a second, and zed sends `join ritz zed` and `leave` 60,000 times in one burst. Within 4 s she gets `You fell too far behind in reading. Goodbye.` She joins again, and `retry` says there's no hotel. That follows the 64 KB rule, but she never stopped reading. Should there be a limit on how fast one connection makes news?
2. **Connections that never type can keep a player from their seat.** A stranger opened 14,933 and sent nothing, which filled the server. Half a minute later, ann's `rejoin` from a new connection got `The server is full. Try again later.` A connection that has never typed keeps its place for the whole 30 minutes. Should it give way when the server is full?
3. **Rejoining can serve as extra signals.** After her signal, ann hangs up and rejoins seven times, and bob reads `ann is back.` seven times. So a crew that agrees on a code can pass any number in a round. It takes a crew that wants to cheat, and such a crew could also just talk.

### Noticed
If a player has sent half a line, a shutdown takes 3.4 s where it usually takes under 0.1 s, and logs that a session was still busy. Everybody still gets the goodbye, and the exit code is 0.
