fn halved(times: Int) -> Fraction {
  var share = Fraction.one()
  for _ in 0..times { share = share.mean(Fraction.zero()) }
  share
}

test "a fraction is printed in lowest terms" {
  expect "{Fraction.zero().mean(Fraction.zero())}" == "0"
  expect "{Fraction.one().mean(Fraction.one())}" == "1"
  expect "{halved(2).mean(halved(3))}" == "3/16"
  expect "{halved(2).mean(halved(1).mean(Fraction.one()))}" == "1/2"
}

test "a fraction stays exact beyond 64 bits" {
  expect "{halved(99).mean(Fraction.one())}"
    == "633825300114114700748351602689/1267650600228229401496703205376"
}

test "a percentage is rounded to two places, with halves going up" {
  expect Fraction.zero().rounded_percent() == "0.00"
  expect Fraction.one().rounded_percent() == "100.00"
  expect halved(5).rounded_percent() == "3.13"
  expect halved(6).rounded_percent() == "1.56"
  expect halved(11).rounded_percent() == "0.05"
}
