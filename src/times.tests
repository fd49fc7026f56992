test occurs_in {
  "40 minutes at 350°F"     => true
  "Another 10 at 200C"      => true
  "Rest for an hour"        => true
  "Half an hour will do"    => true
  "Two to three days"       => true
  "In the fridge overnight" => true
  "Add 2 C flour"           => false
  "Day 2"                   => false
  ""                        => false
}

test name_in {
  "Rise time: 2 hours"               => "Rise time"
  "Baking time: 35-40 minutes"       => "Baking time"
  "Second rise: about an hour"       => "Second rise"
  "Rest: at least half an hour"      => "Rest"
  "Soak: overnight"                  => "Soak"
  "Proof: 1h30"                      => "Proof"
  "Oven: 425°F"                      => "Oven"
  "Oven temp: 425"                   => "Oven temp"
  "Water: 40 C"                      => "Water"
  "Flour: 2 C"                       => none
  "Posted: 3 days ago"               => none
  "Posted: about an hour ago"        => none
  "Edited: 1 year, 2 months ago"     => none
  "Update: 2 years later, it's fine" => none
  "Time for the rise: 2 hours"       => none
  "10:30 minutes"                    => none
  "Oven:"                            => none
}

test is_usual_detail {
  "Serves 4-6"            => true
  "Makes about two dozen" => true
  "Prep time: 10 minutes" => true
  "Cook: 1 hour"          => true
  "Cook 10 minutes more." => false
  "Makes me happy"        => false
}

test is_time_line {
  "Rise: 2 hours"  => true
  "Soak: 2 nights" => true
  "Bake: 350"      => true
  "Serves: 4"      => false
  "Calories: 300"  => false
  "Boil: 6m"       => false
}

test starts_timer {
  "6m"       => true
  "30 secs"  => true
  "3:00"     => true
  "2 nights" => false
  "425°F"    => false
}
