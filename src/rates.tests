test "rates are found by their exact currency" {
  rates = Rates.read("rate,currency,source\n1,USD,\n 1.0842 ,EUR,bank\n3.9345E-05,VND,bank\n")
  expect rates.get("USD") == 1
  expect rates.get("EUR") == 1.0842
  expect rates.get("VND") == 0.000039345
  expect rates.get(each("eur", "GBP", "")) is none
}

test "a rate is never rounded or guessed" {
  rate = each("", "0", "-1", "1000000.000000001", "0.0000000011", "1.2.3", "n/a")
  expect Rates.read("currency,rate\nUSD,1\nEUR,{rate}\n") fails Mistake {
    line: 3,
    message: "rate must be above 0 and at most 1000000, with at most 9 decimal places",
  }
}

test "each currency is named, and has one rate" {
  expect Rates.read("currency,rate\nEUR,1\nEUR,2\n") fails Mistake {
    line: 3,
    message: "EUR has a rate already",
  }

  expect Rates.read("currency,rate\n,1\n") fails Mistake {
    line: 2,
    message: "the currency is empty",
  }
}
