# Notes

## Open questions about the spec
- **What takes up the player's memory?** We count the bytes of each frame that it's told to keep. A frame is decoded when it's shown, so all that it depends on, however indirectly, has to be in memory then. A player that's too small for the hungriest frame couldn't step through every frame, so it's refused at the start.
- **When is a frame "scheduled for display"?** When the server sends `show`, which means "now". It follows the frame's pieces on the same TCP stream, so it can't overtake them, even on a link that's slower than the player said.
- **How even is "evenly spaced"?** Exactly: one `play` keeps one stride to the end of the video. So the busiest shot on the way decides the stride, and a fast run may stop short of the last frame.

## Rules that must always hold
1. I'm never told to show a frame until it, and everything it depends on, has arrived.
2. I'm never told to keep more than the memory I stated.
3. Each step shows the very next frame in my direction, once, however long it has to wait.
4. I'm never sent data faster than the link rate I stated.
5. While playing, the frames I see are evenly spaced, and come on time for the speed I chose.
6. If a piece is damaged, I can tell.

## Other rules
- A connection is closed after an hour with nothing to send and no command, or a minute without its first line or the rest of a line.
- A frame stays in the player's memory until its room is wanted, so going back over a shot costs little.
- If a player stops reading, its schedule is put back. The server catches up on 50 ms at most.
- After a step, up to 48 more frames in that direction are loaded, but not shown.
- No frame is shown within 1/24 s of a step's or a seek's, so quick steps are each seen.
- A play's stride is the shortest that divides 48 or is a multiple of it, gives at most 24 shows a second, and is never late in a rehearsal from an empty memory. The rehearsal allows about 4% of the link for drops.
- A play may buffer for up to 3 s after its first frame is loaded. A show may then wait for one piece to cross: about 20 ms, or 143 bytes on a very thin link.
- A refusal that closes the connection is sent at once, without waiting for the link.
