# The protocol

A player connects over TCP. It sends lines of text, and the server sends binary packets.

## Commands
| Line | Meaning | Answer |
|-|-|-|
| `open RATE MEMORY` | The first line. RATE is the bytes a second that the link has for the packets below, after TCP's and IP's headers, and MEMORY the bytes that the player has for frames. | `opened`, and frame 0 is shown |
| `seek FRAME` | Go to a frame, and pause there. | `seeking`, and the frame is shown |
| `step forward`, `step back` | Go to the frame next to the one that was shown last. | `seeking`, and the frame is shown |
| `shot N` | Go to the first frame of a shot, and pause there. A shot is an unbroken run of frames in which the coins are moving, and shots are numbered from 1. | `shot`, and the frame is shown |
| `shot next`, `shot back` | The same, for the first shot that begins after the frame that was shown last, or the latest that begins before it. | `shot`, and the frame is shown |
| `play SPEED` | Play from the frame that was shown last. SPEED is a multiple of the normal speed, from 0.001 to 1000000 with up to three places, and negative to go backward. | `playing`, then shows, and then `ended` |
| `play SPEED to FRAME` | A play for which the video ends at FRAME, inclusive, in its direction. Only the frames on the way decide its stride, and if there are none, `ended` follows at once. | `playing`, then shows, and then `ended` |
| `loop SPEED FIRST LAST` | Load the stretch from FIRST to LAST, inclusive, and then repeat it from memory. See Loops. | `looping`, then the loading, and then shows without end |
| `loop SPEED` | The same, for the latest shot that begins at or before the frame that was shown last. If there's none, it's refused with reason 6. | `looping`, then the loading, and then shows without end |
| `pause` | Stop showing and loading. | `paused` |
| `rate RATE` | State another rate, as in `open`. See Changing the rate. | `rate` |

RATE, MEMORY, FRAME, FIRST, LAST and N are decimal digits, with no sign, and may be of any size. RATE is at least 1.

Lines are taken in order, and each gets one answer, which may be `refused`. A command that goes to a frame holds back the lines behind it until that frame is shown. A play or a loop holds back none, even while it loads. Any accepted command but `rate` replaces it, going on from the frame that was shown last, and a refused line leaves it going. A player that closes its sending side has left.

## Loops
A loop's frames are the multiples of its stride from FIRST to LAST. The stride is the shortest that:
- divides 48 or is a multiple of it, and gives at most 24 shows a second;
- gives at least two frames;
- has frames that, with all that they depend on, add up to no more than the session's memory, nor 30 times its rate. Frames that the player already holds count too.

Bytes that the player holds aren't sent again, and nothing that the loop needs is dropped. Once all has arrived, the frames are shown upward from the lowest, or for a negative SPEED downward from the highest, timed as in a play. Starting over takes one interval like any other. From the first show on, there's no `keep`, `piece` or `drop` until a command replaces the loop, and there's no `ended`.

## Changing the rate
The new rate applies to the answer and to all that follows it, and later plays and loops are chosen as if it had been stated in `open`. The position, the memory and the frames held stay as they are, and a still picture stays still.

A play or a loop carries on, even if it's still loading, at its speed, in its direction and to its end. The answer may take a while, and holds back the lines behind it. Until it comes, a play goes on at the old rate, and may even end. A higher rate doesn't bring its frames any closer together: for that, ask for it again.

If a play's frames can't all come on time at a lower rate, it goes on with the multiples of a wider stride, from the first beyond the frame that was shown last. It keeps its schedule if it can. But rather than go on with fewer frames than a new `play` would get, it buffers again, as a new play does. Its next show is never sooner than it was due. If the wider stride moves its first frame further off, that frame waits at least as long as the extra distance takes at the play's speed, counted from the `playing` answer.

A loop keeps its frames at any rate that can carry its shows, which take 11 bytes each, and so at any from 264 up. Below that, it goes on with just the multiples of a wider stride, which is the shortest multiple of its own that divides 48 or is a multiple of it, gives at least two frames, and whose shows fit the rate. Nothing more is loaded for that. If there's no such stride, the loop stops, and the answer's stride is 0.

## Packets
A packet is a letter for its kind (1 byte), the length of its body (2 bytes), the body, and the CRC-32 of all three (4 bytes, as in gzip). Numbers are big-endian, and each in a body takes 4 bytes. A piece has from 1 to 1,385 bytes of its frame, so the longest body is 1,393 bytes, and the longest packet 1,400. A packet is damaged if its kind isn't below, or can't have its length.

| Kind | Name | Body | Meaning |
|-|-|-|-|
| `O` | opened | frame count, frames a second, rate, memory | The video is open. Its frames are numbered from 0. The rate and memory are what the server will use: what was stated, up to 4,000,000 bytes a second and 2 MiB. |
| `R` | refused | reason, limit | See below. The limit is 0 unless the reason says otherwise. |
| `G` | seeking | frame | This is the next frame that will be shown. |
| `H` | shot | number, count of shots, first frame, last frame | This shot's first frame is the next that will be shown. |
| `Y` | playing | stride | The multiples of `stride` will be shown, one every stride / (24 × SPEED) seconds, until a `rate` gives another. |
| `L` | looping | stride, lowest frame, highest frame, bytes | These are the loop's frames, and this many bytes of frames are still to be sent before it begins. |
| `Z` | paused | frame | Nothing is shown after this frame. |
| `T` | rate | rate, stride | The server now uses this rate: what was stated, up to 4,000,000. The play or the loop that's under way goes on with this stride, which is 0 if there's none. |
| `E` | ended | frame | The play has run out of video, or has no more to show up to its FRAME, and is paused at this frame. |
| `K` | keep | frame, size, up to two references | Set aside `size` bytes for this frame, which is built from the frames that its references name. |
| `P` | piece | frame, offset, and then bytes | The next bytes of a kept frame. Pieces of different frames may alternate. |
| `S` | show | frame | Show this frame now. It's whole and in memory, and so are its references, and theirs. |
| `D` | drop | frame | Forget this frame, which may not be whole yet, and free its bytes. |

| Reason | Meaning | The connection |
|-|-|-|
| 1 | The first line isn't a valid `open`, or any line is over 256 bytes. | closes |
| 2 | The server is full. | closes |
| 3 | MEMORY is too small to show every frame. The limit is the least that will do. | closes |
| 4 | There is no such frame as FRAME, FIRST or LAST, or none to step to. This goes ahead of reason 7. The limit is the last frame. | stays as it was |
| 5 | A line after the first isn't a command. That includes a blank line, a speed out of range, `rate 0`, a second `open`, and bytes that aren't text. | stays as it was |
| 6 | There is no such shot. The limit is the count of shots. | stays as it was |
| 7 | No stride will do for the loop, as when FIRST isn't below LAST. | stays as it was |
