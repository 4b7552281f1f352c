fn wanting(demands: [Shares]) -> List<Claimant> { demands.map(wanted => Claimant { wanted }) }

test "shares that divide evenly follow the demand" {
  expect divide(1000, 100, wanting([5000, 3000, 2000])) == [500, 300, 200]
  expect divide(1000, 100, wanting([0, 1000])) == [0, 1000]
}

test "leftover lots go to the funds that lost most by rounding down" {
  // The exact proportions are 350, 210 and 140.
  expect divide(700, 100, wanting([5000, 3000, 2000])) == [400, 200, 100]

  // Here they're 450, 270 and 180, so the largest fund is last in line.
  expect divide(900, 100, wanting([5000, 3000, 2000])) == [400, 300, 200]
}

test "a tie goes to the earlier fund" {
  expect divide(200, 100, wanting([500, 500, 500])) == [100, 100, 0]
}

test "earlier rounding counts toward who was shorted most" {
  claimants = [Claimant { wanted: 900 }, Claimant { wanted: 300, shorted: 51 * per_share }]
  expect divide(100, 100, claimants) == [0, 100]
}

test "odd shares go to the next fund in line, after the whole lots" {
  expect divide(250, 100, wanting([500, 500, 500])) == [100, 100, 50]
  expect divide(37, 100, wanting([100, 900])) == [0, 37]
}

test "a fund that wants less than a lot gets only what it wants" {
  expect divide(1000, 100, wanting([90, 1000])) == [90, 910]
  expect divide(1090, 100, wanting([90, 1000])) == [90, 1000]
}

test "a lot that was begun earlier today is finished first" {
  claimants = [Claimant { wanted: 9000 }, Claimant { wanted: 70, today: 30 }]
  expect divide(170, 100, claimants) == [100, 70]
}

test "the largest order divides exactly" {
  expect divide(max_shares - 1, 1, wanting([1, max_shares - 1])) == [1, max_shares - 2]
  expect divide(max_shares, max_shares, wanting([1, max_shares - 1])) == [1, max_shares - 1]
}
