test time_left {
  0s, 2350ms     => "no time left"
  2290ms, 2350ms => "2.2s left"
  2310ms, 2350ms => "slightly too little time left"
}
