fn choice_after(reports: [Report]) -> Percent? {
  var finger = Finger.away
  for report in reports { finger = finger.after(report) }
  finger.choice()
}

test "a tap or a drag chooses where the knob last was" {
  expect choice_after([:lands, :moves_the_knob(40)]) == 40
  expect choice_after([:lands, :moves_the_knob(40), :moves]) == 40
  expect choice_after([:lands, :moves_the_knob(40), :moves, :moves_the_knob(70)]) == 70
}

test "a touch that the browser takes over chooses nothing, wherever the knob goes" {
  expect choice_after([:lands, :moves_the_knob(40), :is_taken_over, :moves_the_knob(70)]) is none
  expect choice_after([:lands, :moves, :moves_the_knob(40), :is_taken_over]) is none
}

test "a finger that stops a glide chooses nothing, unless it goes on to drag" {
  expect choice_after([:lands_during_a_scroll, :moves_the_knob(40)]) is none
  expect choice_after([:lands_during_a_scroll, :moves_as_a_pointer, :moves_the_knob(70)]) == 70
}

test "a mouse whose press is taken over isn't mistaken for a finger" {
  expect Finger.away.after(:is_taken_over).after(:moves_the_knob(40)) == :away
}
