# Reviews

## 2027-01-09, of commit 7bb348f
All runs were of the built server with seed 1. The match is the default 3 hours, unless another is named.

### Bugs
**1. Changing the rate while a play buffers can throw the member far from their place.**
- Input: after `open 40000 300000`, send `seek 100`, `play 1` and the slip `rate 8`. Correct it with `rate 8000` 4 s later.
- Right answer: frame 100 stays until the play's next frame is due at speed 1, or the play goes on from near it. NOTES.md's rule 12 says that changing the rate never loses my place, and PROTOCOL.md that a play carries on "at its speed". The same two `rate` lines do leave the picture where it is, if the play has shown a frame.
- What it did: playing 1, rate (8, 53952), rate (8000, 53952), and then show 53952. That's 37 minutes further into the match, 6 s after `play 1`. With `rate 800`, and `rate 40000` 2 s later, it showed frame 720, which is 26 s further on, after 1.6 s.

**2. After a lower rate, frames that the player held are dropped and sent again.**
- Input: after `open 1000000 300000`, `play 60` gives playing 96. Send `rate 200000` once frame 7296 is shown, and it gives rate (200000, 144). The player then holds the 18 multiples of 96 from 7392 to 9024.
- Right answer: frames 8640 and 8928, which the play is about to show, aren't sent again. The ticket and rule 12 say that a change of rate sends no byte that I hold again. There's room without them, since 12 of the 18 are of no more use to the play.
- What it did: within 0.4 s of the answer it dropped both, while it kept 7392, 7584 and others that it never shows. It then sent both again, 36,007 bytes in all. With a memory of 2097152, it sent 11 frames again, 171,395 bytes. I only saw this where the new stride isn't a multiple of the old.

### For the owner to decide
These may be deliberate, but each could hurt a member.
- **Should a play freeze while a lower rate is planned?** On a 24-hour match, `rate 999999` during `play 1` at 1000000 stopped the picture for 0.4 s, though the stride stayed 1. It was 1.0 s when 20 others had just asked to play. On a 3-hour match it was 0.06 s. NOTES.md mentions the wait, but rule 5 allows none.
- **Should `rate` have to wait behind all that's queued for a line that has slowed?** I played at 40000, cut my reading to 12,000 bytes a second, and sent `rate 8000` 10 s later. The answer took 22 s, and data still came at 12,000 for the next 20 s. Reading 3,000 a second, the answer to `rate 2000` took 90 s. This is the ticket's own story, and README.md's advice on `rate` doesn't warn of it.
- **Should one mistyped rate spoil a play or a loop for good?** During `play 1`, `rate 8` and then `rate 8000` leave a stride of 53952, so the next show is 37 minutes away. In a loop of shot 3, `rate 8` leaves two frames, and `rate 1` stops it, which `watch` doesn't mention. The member has to ask again.
- **Is it enough that a slowed play stops short of its end?** After `open 40000 300000`, `shot 3` and `play 1 to 938`, `rate 2000` at frame 876 gave an 11 s freeze, frame 912, and ended 912. The ticket says "to its end".

### What I tried, and found nothing wrong with
- 240 random sessions at once on a 3-minute match, each with three plays or loops and up to four changes of rate in each. A player of my own checked the checksums, the frames' bytes, the memory, the references, the order and times of the shows, and the pace.
- Doubling the rate and putting it back, in 200 plays. None paused or lost its stride.
- Loops at rates of 264, 263 and 100, and while loading. Both ends of the video, the highest and lowest speeds, and 2,200 steps sent together.
- Lines of 256 and 257 bytes, CRLF, tabs, digits that aren't ASCII, half a line, an HTTP request, and `watch` with too little memory or a rate of 0.
- Thousands of `loop`, `shot` and mistyped lines from one member, on 3-hour and 24-hour matches. Another member's play went on.

## 2027-01-09, a second look, at commit 6f6330d
The code is the same as in the review above, so its bugs and questions stand. This one looked away from `rate`. The runs were of the built programs, with seed 1 and the default 3 hours, unless another is named.

### Bugs
**3. Going back over a shot that has just been played costs nearly as much as if it had never been seen.** No wrong frame is shown, so the harm is only the wait.
- Input: after `open 16000 500000`, which are `watch`'s defaults, send `play 0.25`. Send `pause` once frame 936 is shown, near the end of shot 3 (861 to 938). Then send `loop 1`, or `step back` 75 times.
- Right answer: little or nothing to load. NOTES.md says that "going back over a shot costs little", and that's the spec's own use. The shot needs about a third of this memory. After `play 0.25 to 938`, the same loop has 0 bytes to load, and no step waits.
- What it did: at the pause the player held nothing before frame 896, and 437,868 bytes of frames that it hadn't reached. The loop was sent 124,608 bytes again, and began after 8.3 s, against 10.1 s after a plain `seek 936`. The steps waited 2.7 s at frame 911, and 2.3 s at 863.
- It happens once a play has run long enough to fill the memory, whatever its size. With `play 1`, the loop was sent 112,829 bytes again after `open 40000 300000`. After `open 100000 2097152` it was 149,890, against 152,331 for a shot never seen.

### For the owner to decide
- **Should a member be able to call off a slow `seek` or `shot`?** Every line waits behind it, even `pause` and `rate`. After `open 40000 300000`, I sent the slip `rate 400` and `shot 3`, and `rate 40000` 2 s later. That was answered after 168 s. With `rate 8` there was no answer in 4 minutes, and the shot's 59,814 bytes would take over 2 hours. The only way out is to connect again.
- **Should a play be thinned when the player holds every frame of it?** After `open 8000 300000`, `shot 3` and `loop 1`, the whole shot is in memory. `seek 861` and `play 1 to 938` then gave playing 48, and ended at 912 with nothing loaded: 2 of its 77 frames.
- **Should racing to a frame stop well short of it?** From frame 0, `play 60 to 861` ended at 768 at a rate of 40000, and at 576 at 8000, which is 12 s of the match before the shot.
- **Should loading ahead of a step push out the frame that was just seen?** After `open 8000 150000` and `seek 911`, I sent `step back`, `step forward` and `step back`, 6 s apart. The last took 3.3 s, and 23,918 bytes were sent again, though both frames fit. With a memory of 300000 nothing was sent again.
- **Should `watch` notice a damaged length?** I flipped the top bit of the length of one piece during `seek 100`. It printed "going to frame 100" and then nothing for 60 s, not even for a `pause`, and exited with 0. Rule 6 says that I can tell. It did report damage elsewhere in a packet, and a damaged length once enough data had followed.
- **Should one stranger be able to fill the server?** With 1,024 file descriptors it has 704 places. Connections from one address that sent only `open 1 300000` took them all, and a newcomer was still refused with reason 2 after 75 s. Frame 0 takes about 5 hours at that rate, so they don't count as idle. A member who was already there carried on.

### What I tried, and found nothing wrong with
- 300 plays in real time, at the lowest rate (from 1,500 up) that keeps their stride, mostly with the least memory or little more, both ways, and after other commands. They were on 30-minute matches of three seeds. A player of my own found no show off by more than a piece and 8 ms, and no frame sent twice.
- The stride for 22 rates, 4 memories and 10 plays, on 3-hour and 24-hour matches. A higher rate or more memory never widened it.
- Stepping through all of a 1-minute match each way with the least memory, and the first 100 s of 518,000 steps sent together.
- Up to 200 others playing at the highest rate, or sending floods of `play`. A play under way never paused. A new `play` waited up to 11 s on a 24-hour match, as NOTES.md warns.
- A player that stops reading for 20 s, 27 odd ways to write a speed, a port in use, and stopping or killing the server during a play.
- `watch` on README.md's example, on bytes that aren't text, on an overlong line, and piped into itself.
