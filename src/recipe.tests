test "both limits are included" {
  limits = Limits { least: 40.0, most: 70.0 }
  expect limits.judge(39.999) == :underdone and limits.judge(70.001) == :burnt
  expect limits.judge(each(40.0, 55.0, 70.0)) == :ready
}

test combine {
  :ready, :ready         => :ready
  :ready, :underdone     => :underdone
  :underdone, :ready     => :underdone
  :underdone, :underdone => :underdone
  :underdone, :burnt     => :burnt
  :burnt, :ready         => :burnt
}
