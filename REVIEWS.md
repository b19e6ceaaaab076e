# Reviews

## 2027-01-09, of commit 7bb348f
All runs were of the built server with seed 1. The match is the default 3 hours, unless another is named.

### Bugs
**1. Changing the rate while a play buffers can throw the member far from their place.**
- Input: after `open 40000 300000`, send `seek 100`, `play 1` and the slip `rate 8`. Correct it with `rate 8000` 4 s later.
- Right answer: frame 100 stays until the play's next frame is due at speed 1, or the play goes on from near it. NOTES.md's rule 12 says that changing the rate never loses my place, and PROTOCOL.md that a play carries on "at its speed". The same two `rate` lines do leave the picture where it is, if the play has shown a frame.
- What it did: playing 1, rate (8, 53952), rate (8000, 53952), and then show 53952. That's 37 minutes further into the match, 6 s after `play 1`. With `rate 800`, and `rate 40000` 2 s later, it showed frame 720, which is 26 s further on, after 1.6 s.

**2. After a lower rate, frames that the player held are dropped and sent again.**
- Input: after `open 1000000 300000`, `play 60` gives playing 96. Send `rate 200000` once frame 7296 is shown, and it gives rate (200000, 144). The player then holds the 18 multiples of 96 from 7392 to 9024.
- Right answer: frames 8640 and 8928, which the play is about to show, aren't sent again. The ticket and rule 12 say that a change of rate sends no byte that I hold again. There's room without them, since 12 of the 18 are of no more use to the play.
- What it did: within 0.4 s of the answer it dropped both, while it kept 7392, 7584 and others that it never shows. It then sent both again, 36,007 bytes in all. With a memory of 2097152, it sent 11 frames again, 171,395 bytes. I only saw this where the new stride isn't a multiple of the old.

### For the owner to decide
These may be deliberate, but each could hurt a member.
- **Should a play freeze while a lower rate is planned?** On a 24-hour match, `rate 999999` during `play 1` at 1000000 stopped the picture for 0.4 s, though the stride stayed 1. It was 1.0 s when 20 others had just asked to play. On a 3-hour match it was 0.06 s. NOTES.md mentions the wait, but rule 5 allows none.
- **Should `rate` have to wait behind all that's queued for a line that has slowed?** I played at 40000, cut my reading to 12,000 bytes a second, and sent `rate 8000` 10 s later. The answer took 22 s, and data still came at 12,000 for the next 20 s. Reading 3,000 a second, the answer to `rate 2000` took 90 s. This is the ticket's own story, and README.md's advice on `rate` doesn't warn of it.
- **Should one mistyped rate spoil a play or a loop for good?** During `play 1`, `rate 8` and then `rate 8000` leave a stride of 53952, so the next show is 37 minutes away. In a loop of shot 3, `rate 8` leaves two frames, and `rate 1` stops it, which `watch` doesn't mention. The member has to ask again.
- **Is it enough that a slowed play stops short of its end?** After `open 40000 300000`, `shot 3` and `play 1 to 938`, `rate 2000` at frame 876 gave an 11 s freeze, frame 912, and ended 912. The ticket says "to its end".

### What I tried, and found nothing wrong with
- 240 random sessions at once on a 3-minute match, each with three plays or loops and up to four changes of rate in each. A player of my own checked the checksums, the frames' bytes, the memory, the references, the order and times of the shows, and the pace.
- Doubling the rate and putting it back, in 200 plays. None paused or lost its stride.
- Loops at rates of 264, 263 and 100, and while loading. Both ends of the video, the highest and lowest speeds, and 2,200 steps sent together.
- Lines of 256 and 257 bytes, CRLF, tabs, digits that aren't ASCII, half a line, an HTTP request, and `watch` with too little memory or a rate of 0.
- Thousands of `loop`, `shot` and mistyped lines from one member, on 3-hour and 24-hour matches. Another member's play went on.
