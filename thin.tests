test length_class {
  0    => 0
  7    => 7
  9    => 8
  10   => 10
  1023 => 896
  1024 => 1024
  1279 => 1024
  1280 => 1280
}
