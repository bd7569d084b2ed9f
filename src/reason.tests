test "a disagreement's distance can be read in meters too" {
  reason = Reason.disagrees(Residual { angle: 1.5.to_radians(), distance: 0.004321 })
  expect "{reason}" == "it disagrees with the mount by 1.50° and a distance of 0.0043"
}
