test occurs_in {
  "40 minutes at 350°F"     => true
  "Another 10 at 200C"      => true
  "Rest for an hour"        => true
  "Half an hour will do"    => true
  "Two to three days"       => true
  "In the fridge overnight" => true
  "Add 2 C flour"           => false
  "Day 2"                   => false
  ""                        => false
}
