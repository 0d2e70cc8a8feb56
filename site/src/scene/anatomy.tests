test "however the arms ripple, the animal is exactly its span across" (seed: u32, tenths: u16) {
  joints = Looks(seed).arms.flat_map(arm => arm.joints(F64(tenths) / 10.0))
  left = joints.map(joint => joint.x - joint.radius).min() else 0.0
  right = joints.map(joint => joint.x + joint.radius).max() else 0.0
  expect left.is_near(-0.5, 1e-9) and right.is_near(0.5, 1e-9)
}

test "the mantle never shrinks from under the laser dots" (tenths: u16) {
  expect breath(F64(tenths) / 10.0) >= 1.0 - 1e-12
}

test "the arms seldom pass their usual reach, and hardly ever the ample one" {
  reaches = List.filled_by(3000, i => {
    joints = Looks(u32(i)).arms.flat_map(arm => arm.joints(0.37 * F64(i)))
    joints.map(joint => joint.y + joint.radius).max() else panic("arms have joints")
  })

  expect 100 <= reaches.count(it => it > usual_reach_below) <= 150
  expect reaches.count(it => it > ample_reach_below) <= 3
}
