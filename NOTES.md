# Notes

## Open questions about the spec
- **What takes up the player's memory?** We count the bytes of each frame that it's told to keep. A frame is decoded when it's shown, so all that it depends on, however indirectly, has to be in memory then. A player that's too small for the hungriest frame couldn't step through every frame, so it's refused at the start.
- **When is a frame "scheduled for display"?** When the server sends `show`, which means "now". It follows the frame's pieces on the same TCP stream, so it can't overtake them, even on a link that's slower than the player said.
- **How even is "evenly spaced"?** Exactly: one `play` keeps one stride to the end of the video. So the busiest shot on the way decides the stride, and a fast run may stop short of the last frame: `play 100000` ends 41 minutes before the end of a 3-hour match. We could instead change the stride on the way, or always show the last frame.
- **Does the link rate include TCP's and IP's headers?** We count only our own packets, and may fill the whole rate with them. Headers add about 9% at 40,000 bytes a second, 36% at 8000 and 48% at 2000, so a player that states its raw line speed falls behind. We could allow for them, at the cost of wider strides.
- **May a show wait for a piece to cross?** It does, which keeps the link full. So shows that are due 42 ms apart come 21 to 62 ms apart, and in a short run at 2000 bytes a second, as little as 5 ms. A player that displays each at once may lose one to the next. We could leave the link idle before each show, at the cost of wider strides.
- **Should a play wait for a player that has fallen behind?** It only does once the socket's buffers are full. A player that stopped reading for 10 s then got 9 s of shows at once, and the answer to a `pause` comes behind those. We could hold back while much is unacknowledged, but only a reply from the player could tell us what it has read.
- **Should plays be rationed?** They aren't, and each is planned to the end of the video, on threads that all players share. While 200 connections repeat `play 1`, another member's `play` takes about 1 s to be answered in a 3-hour match, and 9 s in a 24-hour one, with the picture frozen. Plays that are under way stay on time. We could plan one at a time for each address, which a club behind one router would share.
- **Should a mistyped command end the session?** It does, in case the client speaks another protocol. That includes a blank line, `play 0` and `seek -1`. After a good `open`, we could refuse the line and stay.

## Rules that must always hold
1. I'm never told to show a frame until it, and everything it depends on, has arrived.
2. I'm never told to keep more than the memory I stated.
3. Each step shows the very next frame in my direction, once, however long it has to wait.
4. I'm never sent data faster than the link rate I stated.
5. While playing, the frames I see are evenly spaced, and come on time for the speed I chose.
6. If a piece is damaged, I can tell.

## Other rules
- A connection is closed after an hour with nothing to send and no command, or a minute without its first line or the rest of a line.
- A frame stays in the player's memory until its room is wanted, so going back over a shot costs little.
- If a player stops reading, its schedule is put back once the socket's buffers are full, and it's disconnected after about a minute of that. The server catches up on 50 ms at most.
- An answer goes ahead of a show, so a long run of refused commands delays a play.
- After a step, up to 48 more frames in that direction are loaded, but not shown.
- No frame is shown within 1/24 s of a step's or a seek's, so quick steps are each seen.
- A play's stride is the shortest that divides 48 or is a multiple of it, gives at most 24 shows a second, and is never late in a rehearsal from an empty memory. The rehearsal allows about 4% of the link for drops.
- A play may buffer for up to 3 s after its first frame is loaded. A show may then wait for one piece to cross: about 20 ms, or 143 bytes on a very thin link.
- A refusal that closes the connection is sent at once, without waiting for the link.
