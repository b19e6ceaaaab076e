# Notes

## Rules that must always hold
1. I'm never told to show a frame until it, and everything it depends on, has arrived.
2. I'm never told to keep more than the memory I stated.
3. Each step shows the very next frame in my direction, once, however long it has to wait.
4. I'm never sent data faster than the rate in the latest `opened` or `rate` answer, however many lines are refused and however often I change it.
5. While playing, the frames I see are evenly spaced, and come on time for the speed I chose, even while I wait for the answer to `rate`.
6. If a piece is damaged, I can tell.
7. Once I've opened the video, no line of up to 256 bytes ends my session, and each gets exactly one answer, in order.
8. A refused line never changes which frames I'm shown.
9. Once a loop has shown its first frame, I'm sent no keep, piece or drop until another command is accepted, and every lap shows the same frames.
10. Repeating `shot next` visits every later shot exactly once, in order.
11. Changing my rate never loses my place, or sends again a frame that there was room to keep.
12. A play's loading ahead takes over half my memory only if the play needs that.

## Other rules
These are the ones that SPEC.md, README.md and PROTOCOL.md don't give.

**Steps and shots**
- After a step, up to 48 more frames in that direction are loaded, but not shown.
- No frame is shown within 1/24 s of a step's, a seek's or a `shot`'s, so quick steps are each seen.
- A strike before the coins have come to rest belongs to the same shot. A shot that the end of the video cuts off ends at the last frame.

**Plays**
- A play's stride is the shortest that divides 48 or is a multiple of it, gives at most 24 shows a second, and is never late in a rehearsal from an empty memory. The rehearsal allows about 4% of the link for drops, and up to 3 s of buffering after the first frame is loaded.
- One play keeps one stride, unless a lower `rate` widens it. So the busiest shot on the way decides it, and a fast play may end short of the last frame, or of the FRAME in `play SPEED to FRAME`. Nothing beyond that FRAME is loaded, unless a frame on the way depends on it.
- Plays aren't rationed, since the server is for one club. Many at once delay the answer to another member's `play`, but not the plays that are under way.

**The player's memory**
- A frame stays until its room is wanted, and one that a play still needs makes way only when no other can, apart from the leftovers below.
- A play's share of the memory, for the frames that it has yet to show, is half, or else the least with which its busiest stretch is on time at the latest rate. It has that share all the way to its end. The rest is left to the frames that were shown last since a seek or a `shot`, with what they depend on. Leftovers from earlier commands that the play will need count toward its share. Any beyond that make way for the frames that it shows, since going back over a shot matters most, unless a lower `rate` has slowed the play.

**Changing the rate**
- At a lower rate, a play gets the shortest stride, no shorter than it had, that either keeps its schedule with the frames that the player holds, or would do for a new `play`. If that stride no longer does by the time it's been found, a wider one is looked for.
- The answer to `rate` waits for what was sent before it to cross at the old rate, which may be one piece. During a play it also waits for a plan, behind other members' plans, if the rate is lower, or if it's higher and the play takes over half of the memory. One plan takes up to about 40 ms for a 3-hour match, and 0.35 s for a 24-hour one.

**Timing**
- A show may wait for one piece to cross, which is about 20 ms, or 143 bytes on a very thin link, and so come that much closer to the next. An answer goes ahead of a show too, so a long run of refused lines delays a play or a loop.
- A server that runs late catches up on 50 ms at most. If a show is late by more than that and a piece, the schedule is put back.
- A play only waits for a player that has stopped reading once the socket's buffers are full, so that player then gets the buffered shows at once, ahead of any answer. It's disconnected after about a minute of that.

**Closing**
- A connection is closed after an hour with nothing to send and no line from the player, or a minute without its first line or the rest of a line. A loop always has more to send, so it runs until the player stops it or leaves.
- A refusal that closes the connection is sent at once, without waiting for the link.
