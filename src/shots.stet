// The shots of a match: the unbroken runs of frames in which the coins are moving.
import ./frames { Frame, max_frame }

pub data Shot { first: Frame, last: Frame } where first <= last

// Whether each shot is inside the video, and is over before any later one begins.
pub spec fn are_in_order(shots: [Shot], frame_count: Int) -> Bool {
  shots.size <= frame_count
    and (every shot in shots { shot.last < frame_count })
    and every later in 0..shots.size {
      every earlier in 0..later { shots[earlier].last < shots[later].first }
    }
}

// `is_moving` says, of each frame, whether the coins are moving in it.
pub fn find_shots(is_moving: [Bool]) -> List<Shot> {
  require is_moving.size <= max_frame + 1
  claim are_in_order(result, is_moving.size)

  var found = List<Shot>()
  for frame in 0..is_moving.size {
    if not is_moving[frame] { continue }
    if found.last() is some(shot) and shot.last == frame - 1 {
      found[found.size - 1] = Shot { first: shot.first, last: frame }
    } else {
      found.push(Shot { first: frame, last: frame })
    }
  }

  found
}

// How a player names a shot: by its number, counting from 1, or from the frame that was shown last.
pub type ShotName = number(Int) | next | back

// Returns the shot's index, or none if there's no such shot.
pub fn ShotName.find(self, shots: [Shot], position: Int) -> Int? {
  match self {
    :number(number) => if 1 <= number <= shots.size { number - 1 } else { none }
    :next => shots.find_where(shot => shot.first > position)
    :back => shots.find_last_where(shot => shot.first < position)
  }
}
