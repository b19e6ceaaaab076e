test "a seed repeats its video, and another seed makes another" {
  expect make_up(1, 7) == make_up(1, 7)
  expect make_up(1, 7) != make_up(1, 8)
}

test "a key frame is larger than the frames that follow it" (seed: Int) {
  video = make_up(1, seed)
  expect video.frame_count() == 1441
  for frame in 1..key_interval { expect video.size_of(frame) < video.size_of(0) }
}

test "the least memory is what the hungriest frame needs" {
  var sizes = List<FrameSize>.filled(49, 1000)
  sizes[45] = 3000
  expect Video(sizes).min_memory == 14 * 1000 + 3000
}

test "a frame's bytes don't depend on how it's cut, and aren't another frame's" (cut: u8) {
  video = make_up(1, 1)
  whole = video.bytes_of(48, 0, 1000)
  expect video.bytes_of(48, 0, 3 * Int(cut)) + video.bytes_of(48, 3 * Int(cut), 1000 - 3 * Int(cut))
    == whole
  expect video.bytes_of(96, 0, 1000) != whole
}
