import ./samples { scene_of }

test "a fall comes before a wall, and only a search can find any other reason" {
  expect evident_reason(scene_of(each("AB@ .##", "AB#@ .###"))) == :falls_out
  expect evident_reason(scene_of("A#B@ ####")) == :walled_off([:a])
  expect evident_reason(scene_of("AB.@ ##..")) is none
}
