import system { FakeDisk }

with Fs, Disk, FileInfo, FileControl = FakeDisk.new()

test "a save that's been forgotten, as after a panic, isn't taken for another program's" {
  var plan = Plan.sample(), file = open("walk.json").1, forgetful = copy file
  plan.remove_row(0)
  file.save("walk.json", plan)
  forgetful.save("walk.json", plan)

  plan.remove_row(0)
  forgetful.save("walk.json", plan)
  expect open("walk.json").0 == plan
}
