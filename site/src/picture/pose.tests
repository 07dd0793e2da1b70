// A drag can stop a hair to either side of a whole degree, and the keys stop right on one.
test "however it's tilted, the stage has both sides, and the photograph has the obverse first" {
  for degrees in -360..=360 {
    for hair in -8..=8 {
      for lean in [F32(-90), 0, 33] {
        pose = Pose {}.tilted(F32(degrees) + F32(hair) * 4e-6, lean)
        expect pose.side_showing() != pose.turned_over().side_showing()
        expect pose.frame(pose.side_showing()).out.z > -1e-6

        printed = pose.for_photograph()
        expect (printed.side_showing(), printed.turned_over().side_showing())
          == (:obverse, :reverse)
      }
    }
  }
}
