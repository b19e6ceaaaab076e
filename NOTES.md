# Notes

## Open questions about the spec
- Which should stay when they can't both: the frames that a play showed last, or frames from earlier commands that it will need later? We chose those that it showed, once the others take it over its share, since going back over a shot matters most. After a lower `rate`, rule 12 keeps the others.
- Does a play that needs over half the memory for one shot need it all the way? We chose so, as with its stride. It gets the least that its busiest stretch needs, and not all of the memory.

## Rules that must always hold
1. I'm never told to show a frame until it, and everything it depends on, has arrived.
2. I'm never told to keep more than the memory I stated.
3. Each step shows the very next frame in my direction, once, however long it has to wait.
4. However many lines are refused, I'm never sent data faster than the link rate in the latest `opened` or `rate` answer.
5. While playing, the frames I see are evenly spaced, and come on time for the speed I chose.
6. If a piece is damaged, I can tell.
7. Once I've opened the video, no line of up to 256 bytes ends my session, and each gets exactly one answer, in order.
8. A refused line never changes which frames I'm shown.
9. Once a loop has shown its first frame, I'm sent no keep, piece or drop until another command is accepted, and every lap shows the same frames.
10. Repeating `shot next` visits every later shot exactly once, in order.
11. From the answer to `rate` on, I'm never sent data faster than my new rate, however often I change it.
12. Changing my rate never loses my place, or sends again a frame that there was room to keep.
13. A play's loading ahead takes over half my memory only if the play needs that.
14. A play's frames stay on time while I wait for the answer to `rate`.

## Other rules
- After an accepted `open`, a line of up to 256 bytes that isn't a command is refused with reason 5, in its turn, like a seek to no such frame. A bad first line, or any longer line, is refused with reason 1, which always closes the connection.
- The rate counts only our own packets, and they may fill it. It leaves out TCP's and IP's headers, since the server can't know what a line adds.
- Memory counts the bytes of each frame that the player is told to keep, and all that a frame depends on has to be there when it's shown. A player that's too small for the hungriest frame is refused at the start.
- A connection is closed after an hour with nothing to send and no line from the player, or a minute without its first line or the rest of a line. A loop always has more to send, so it runs until the player stops it or leaves.
- A frame stays in the player's memory until its room is wanted.
- A play's share of the memory, for the frames that it has yet to show, is half, or else the least with which it's on time all the way to its end, at the latest rate. The rest is left to the frames that were shown last since a seek or a `shot`, with what they depend on.
- A frame that a play still needs makes way only when no other can. But those left over from earlier commands count toward its share, and any beyond that make way for the frames that it shows, unless a lower `rate` has slowed it.
- A play only waits for a player that has stopped reading once the socket's buffers are full, so that player then gets the buffered shows at once, ahead of any answer. Its schedule is put back, and it's disconnected after about a minute of that. The server catches up on 50 ms at most.
- An answer goes ahead of a show, so a long run of refused lines delays a play or a loop.
- After a step, up to 48 more frames in that direction are loaded, but not shown.
- No frame is shown within 1/24 s of a step's, a seek's or a `shot`'s, so quick steps are each seen.
- A play's stride is the shortest that divides 48 or is a multiple of it, gives at most 24 shows a second, and is never late in a rehearsal from an empty memory. The rehearsal allows about 4% of the link for drops.
- One play keeps one stride, unless a lower `rate` widens it, so the busiest shot on the way decides it, and a fast play may end short of the last frame, or of the FRAME in `play SPEED to FRAME`. Nothing beyond that FRAME is loaded, unless a frame on the way depends on it.
- A play may buffer for up to 3 s after its first frame is loaded.
- At a lower rate that can't carry it, a play or a loop keeps its speed and widens its stride, and the answer gives the new one.
- At a lower rate, a play gets the shortest stride, no shorter than it had, that either keeps its schedule with the frames that the player holds, or would do for a new `play`. Only in the second case does it buffer again, so it pauses once rather than get fewer frames than a new `play` would. Its next show is never sooner than it was due.
- If a lower rate moves a play's first frame further off, that frame waits at least as long as the extra distance takes at the play's speed, counted from the `playing` answer.
- A shot is an unbroken run of frames in which the coins are moving, so a strike before they rest belongs to the same shot. One that the end of the video cuts off ends at the last frame.
- A loop's stride is the shortest that divides 48 or is a multiple of it, gives at most 24 shows a second and at least two frames, and whose frames, with all that they depend on, come to no more than the memory, nor 30 times the rate. Frames that the player already holds count too.
- A loop shows nothing until all that it needs has arrived. None of that is dropped, and no byte that the player holds is sent again, even of a frame that's only partly there.
- At a lower rate, a loop keeps its frames, however long they then take to load. Only if the link can't carry its shows, which takes a rate below 264, is it thinned: to the shortest multiple of its stride that divides 48 or is a multiple of it, gives at least two frames, and leaves time for each show. If there's none, as for a shot at `rate 1`, the loop stops, and the answer's stride is 0.
- What was sent before a `rate` still takes its time at the old rate, so the answer may wait for one piece to cross.
- `show` means now, and follows the frame's pieces on the same stream. It may wait for one piece to cross: about 20 ms, or 143 bytes on a very thin link. So it may come that much closer to the next.
- Plays aren't rationed, since the server is for one club. Many at once delay the answer to another member's `play`, but not the plays that are under way.
- The answer to `rate` waits while the rest of a play is planned, and so behind other members' plans. That's for a lower rate, or for a higher one if the play takes over half of the memory. One plan takes up to about 40 ms for a 3-hour match, and 0.35 s for a 24-hour one. The play goes on meanwhile at the old rate, and if it ends, the answer's stride is 0. A stride that no longer does when its plan comes gives way to a wider one.
- A refusal that closes the connection is sent at once, without waiting for the link.
