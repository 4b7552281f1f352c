import ./amounts { max_shares }

test "a commission is rounded once, with a half going up" {
  terms = Terms { commission_per_share: 0.000001 }
  expect terms.commission_on(4999) == 0 and terms.commission_on(5000) == 0.01
  expect terms.commission_on(25_000) == 0.03
}

test "the minimum counts only if it's more" {
  terms = Terms { commission_per_share: 0.01, minimum_commission: 10 }
  expect terms.commission_on(1) == 10 and terms.commission_on(1000) == 10
  expect terms.commission_on(1001) == 10.01
}

test "a fee is rounded once, with a half going up" {
  terms = Terms { fee_per_million: 25 }
  expect terms.fee_on(0) == 0 and terms.fee_on(199.99) == 0 and terms.fee_on(200) == 0.01
  expect terms.fee_on(1000) == 0.03
}

test "the dearest terms fit the largest order at the highest price" {
  terms = Terms {
    commission_per_share: 100,
    minimum_commission: 1_000_000,
    fee_per_million: 100_000,
  }

  expect terms.commission_on(max_shares) == 100_000_000_000
  expect terms.fee_on(10_000_000_000_000_000) == 1_000_000_000_000_000
}
