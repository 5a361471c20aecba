# Reviews

## 2027-01-06, after `retry` (a433d96)
**No bug found.**

### What I tried
All of this was against the built server, on real sockets.
- 2,400 jobs of three to six players, plain and in weather, with each hotel played three times. A checker of my own followed the loads, heights, limits, creaks, cracks and losses. Retries gave the same screens and reports word for word, with the moves in another order, other signals, visitors in between and 18,000 rejoins.
- Six players sending `retry` at once, 500 times. One job started each time.
- Lines of 256 bytes, 257 bytes and 5 MB, CRLF, NUL, bytes that aren't text, HTTP and words like it, and a half-closed connection.
- A burst of 30,000 `stop` and `retry` pairs, which took about 3 s and dropped no reader. A player who didn't read was cut off after a minute, and could rejoin.
- 2,489 full crews at once, up to the limit on connections, and then a shutdown.
- The 30 minutes, on a real clock. An accepted `retry` restarted everybody's, and a refused one only its sender's.

### For the owner to decide
Each of these follows NOTES.md, but can cost a crew the hotel that it wanted to retry. In each, ann, bob and cy have played a job in `ritz`.
1. **A lost connection loses the hotel for good.** ann pumps and is cut off, and that round loses the job. Or her connection drops while they talk it over afterwards. Her key now gets `Sorry, no seat there has that key.` She joins again as `ann`, and `retry` gets `Sorry, there's no hotel to try again. Type start.`, though the same three are in the crew. The ticket names only a crew of the wrong size, or with no job yet. Should her key get her corner back for as long as the hotel is kept?
2. **The refusal advises the one thing that throws the hotel away.** ann types `leave` and joins again, so the seats are bob, cy, ann. `retry` gets that same `Type start.` But the hotel is still there: once bob and cy also leave and join again, `retry` works. It's the same while a visitor is in the crew. Should the refusal say what's in the way, or should `retry` put players back in their own seats?
3. **A visitor can block or replace the hotel.** While zed is in the crew, `retry` is refused, and nobody can remove him. If he types `start` and `leave`, the hotel is gone. Crews have no passwords by the owner's choice, but that was made before they had a hotel to lose.

### Noticed
In three runs of one heavy load, which ended with the player who didn't read, each new connection then waited about 20 ms for its greeting, where it usually waits under 1 ms. No reply was wrong. Shorter loads didn't repeat it, and I didn't find the cause.
