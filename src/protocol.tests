// The claims take their limits from the code's own types, so README.md's are written out here.

fn is_accepted(line: Str) -> Bool {
  {
    match line.words().first() else "" {
      "model" => _ = parse_header(line)
      "block" | "wall" | "keep" => _ = parse_upload_line(line)
      else => _ = parse_call(line)
    }
  } catch _ {
    return false
  }

  true
}

test "each number is accepted at both of its limits, and refused just past them" {
  (form, below, least, most, above) = each(
    ("model # 1 1 spread 1 mining 1 milling 1", "0", "1", "250", "251"),
    ("model 1 # 1 spread 1 mining 1 milling 1", "0", "1", "250", "251"),
    ("model 1 1 # spread 1 mining 1 milling 1", "0", "1", "250", "251"),
    ("model 1 1 1 spread # mining 1 milling 1", "0", "0.01", "4", "4.01"),
    ("model 1 1 1 spread 1 mining # milling 1", "-0.01", "0", "10000", "10000.01"),
    ("model 1 1 1 spread 1 mining 1 milling #", "-0.01", "0", "10000", "10000.01"),
    ("block # 0 0 1 1", "-1", "0", "249", "250"),
    ("block 0 # 0 1 1", "-1", "0", "249", "250"),
    ("block 0 0 # 1 1", "-1", "0", "249", "250"),
    ("block 0 0 0 # 1", "-1", "0", "1000000", "1000001"),
    ("block 0 0 0 1 #", "-1", "0", "1000000", "1000001"),
    ("wall # 249 north 1 east 1 south 1 west 1", "-1", "0", "249", "250"),
    ("wall 0 # north 1 east 1 south 1 west 1", "-1", "0", "249", "250"),
    ("wall 0 0 north # east 1 south 1 west 1", "0", "0.01", "4", "4.01"),
    ("wall 0 0 north 1 east # south 1 west 1", "0", "0.01", "4", "4.01"),
    ("wall 0 0 north 1 east 1 south # west 1", "0", "0.01", "4", "4.01"),
    ("wall 0 0 north 1 east 1 south 1 west #", "0", "0.01", "4", "4.01"),
    ("keep # 0", "-1", "0", "249", "250"),
    ("keep 0 #", "-1", "0", "249", "250"),
    ("price #", "-0.01", "0", "100000", "100000.01"),
  )

  expect [below, least, most, above].map(number => is_accepted(form.replace("#", number)))
    == [false, true, true, false]
}

test "a model may have 250,000 blocks, and not one more" {
  expect is_accepted("model 100 100 25 spread 1 mining 1 milling 1")
  expect not is_accepted("model 53 53 89 spread 1 mining 1 milling 1")
}

test "a price is read exactly, however it's spelled" {
  expect parse_call(each("price 60.5", " price\t+060.500 ", "price 6.05e1")) == 60.50
  expect not is_accepted(each("price 60.505", "price 60,5", "price 1e999", "price 1 2", "", " "))
}
