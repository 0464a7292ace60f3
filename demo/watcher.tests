import system { FakeDisk }

test "a saved patch is taken up, and one that can't be played is explained"
    with Fs, Disk, FileInfo, FileControl = FakeDisk.new() {
  var synth = Synth.new(vidsynth.parse("screen = saw speed=0.125"), 1, 1)
  expect take_up(edit synth, "set.patch") == "can't read the patch: no such file or folder"

  (contents, complaint) = each(
    (concat(["screen = add screen 1"]), "this loop has no delay in it: screen"),
    (concat(["\nscreen ="]), "line 2: expected a module after ="),
    (concat([[u8(0xff)]]), "can't read the patch: it isn't UTF-8 text"),
  )

  io.save("set.patch", contents)
  expect take_up(edit synth, "set.patch") == complaint
  expect [0, 1].map(_ => synth.next_frame().rgba[0]) == [0, 32]

  io.save("set.patch", "screen = saw speed=0.25")
  expect take_up(edit synth, "set.patch") is none
  expect [0, 1].map(_ => synth.next_frame().rgba[0]) == [64, 128]
}
