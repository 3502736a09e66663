import ./example { example_form }
import ./trial { Step, after, finished }

test "a form comes back from its link as it was" (steps: List<Step>, car: Text) {
  var form = after(steps)
  form.car = car
  expect from_code(to_code(form)) == form
}

test "rulings and added terms come back too" {
  form = finished(example_form())
  expect from_code(to_code(form)) == form
}

test "a link that's been cut short isn't read" {
  code = to_code(example_form())
  for size in 0..code.size by 7 { expect from_code(code.first_bytes(size)) is none }
}

test "a file that breaks a rule isn't read" {
  file = to_file(example_form())
  doctored = [(`"keeper":1`, `"keeper":5`), (`"seat":3`, `"seat":0`), ("6000.00", "-6000.00")]
  for (was, now) in doctored {
    expect file.contains(was) and from_file(file.replace(was, now)) is none
  }
}
