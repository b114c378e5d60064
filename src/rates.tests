test "rates are found by their exact currency" {
  rates = Rates.read("rate,currency,source\n1,USD,\n 1.0842 ,EUR,bank\n3.9345E-05,VND,bank\n")
  expect rates.get("USD") == 1
  expect rates.get("EUR") == 1.0842
  expect rates.get("VND") == 0.000039345
  expect rates.get(each("eur", "GBP", "")) is none
}

test "a currency's spaces and case are part of its name" {
  rates = Rates.read("currency,rate\n EUR ,2\neur,3\n")
  expect (rates.get(" EUR "), rates.get("eur"), rates.get("EUR")) is (some(2), some(3), none)
}

test "a rate is never rounded or guessed" {
  rate = each("", "0", "-1", "1000000.000000001", "0.0000000011", "1.2.3", "n/a")
  expect Rates.read("currency,rate\nUSD,1\nEUR,{rate}\n") fails Mistake {
    line: 3,
    message: "rate must be above 0 and at most 1000000, with at most 9 decimal places",
  }
}

test "each currency is named, and has one rate" {
  expect Rates.read("currency,rate\nEUR,1\nEUR,2\n") fails Mistake {
    line: 3,
    message: "EUR has a rate already",
  }

  expect Rates.read("currency,rate\n,1\n") fails Mistake {
    line: 2,
    message: "the currency is empty",
  }
}

fn quick_units_of(rates: Rates, name: Str) -> Int {
  var column = Cells { count: 1 }, units = [0; batch_size]
  text = "12345678{name}"
  (column.starts[0], column.ends[0]) = (8, text.size)
  column.last_words[0] = cells.word_before(text, text.size)
  rates.look_up(text, column, edit units)
  units[0]
}

test "the quick way finds a short name, and no other that ends like it" {
  rates = Rates.read("currency,rate\nUSD,1\nSEVEN-7,2\nEIGHT--8,3\n\"\"\"A\"\"\",4\n")
  expect quick_units_of(rates, "USD") == 1_000_000_000
  expect quick_units_of(rates, "SEVEN-7") == 2_000_000_000
  expect quick_units_of(rates, each("", "SD", "\0USD", "USD\0", "xSEVEN-7", "EIGHT--8", "\"A\""))
    == 0
}

test "currencies that share a slot don't get each other's rates" {
  numbers = List.filled_by(2 * slot_count, n => n + 1)
  rates = Rates.read("currency,rate\n" + numbers.map(n => "C{n},{n}\n").join(""))
  for n in numbers {
    expect [0, n * 1_000_000_000].has(quick_units_of(rates, "C{n}"))
  }
}
