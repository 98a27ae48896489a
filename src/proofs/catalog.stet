// Why the catalog leaves out nothing that a board could use.
part of catalog

spec fn stock_of_kind(stock: [MapEntry<Part, Size>], kind: Kind) -> Int {
  stock.sum(entry => if entry.key.kind() == kind { entry.value } else { 0 })
}

// Parts that are each in stock don't outnumber all of the stock.
proof fn stock_bounds_count(parts: [Part], stock: [MapEntry<Part, Size>], kind: Kind) {
  require every part in parts {
    parts.count(used => used == part) <= stock_of_part(stock, part)
  }

  claim parts.count(part => part.kind() == kind) <= stock_of_kind(stock, kind)
  decreases stock.size

  if stock.last() is some(last) {
    spec others = parts.filter(part => part != last.key)
    spec rest = stock[..stock.size - 1]

    stock_bounds_count(others, rest, kind)
    filter_splits_kind(parts, last.key, kind)
  }
}

spec fn stock_of_part(stock: [MapEntry<Part, Size>], part: Part) -> Int {
  last = stock.last() else return 0
  if last.key == part { last.value } else { stock_of_part(stock[..stock.size - 1], part) }
}

proof fn filter_splits_kind(parts: [Part], dropped: Part, kind: Kind) {
  claim parts.count(part => part.kind() == kind)
    == parts.filter(other => other != dropped).count(part => part.kind() == kind)
      + if dropped.kind() == kind { parts.count(used => used == dropped) } else { 0 }
}

proof fn stock_is_listed(stock: [MapEntry<Part, Size>], part: Part, count: Int) {
  require any entry in stock { entry.key == part }
  require every entry in stock {
    if entry.key == part { entry.value == count }
  }

  claim stock_of_part(stock, part) == count
}

pub proof fn covered_parts_are_counted(quota: Quota, parts: [Part], kind: Kind) {
  require quota.has_all(parts)
  claim parts.count(part => part.kind() == kind) <= quota.total_of(kind)

  spec stock = quota.left.entry_list()
  prove every part in parts {
    parts.count(used => used == part) <= stock_of_part(stock, part)
  } by {
    stock_is_listed(stock, part, quota.spare(part))
  }

  stock_bounds_count(parts, stock, kind)
}

pub spec fn holds(entries: [Entry], network: Network) -> Bool {
  any entry in entries { entry.network == network }
}

spec fn is_paired(pairs: [Entry], quota: Quota, a: Resistor, b: Resistor) -> Bool {
  if a != b or quota.spare(:resistor(a)) > 1 {
    holds(pairs, :series(a, b)) and holds(pairs, :parallel(a, b))
  }
}

spec fn is_rising(shelf: [Entry]) -> Bool {
  every j in 0..shelf.size, i in 0..j { shelf[i].twice_middle() <= shelf[j].twice_middle() }
}

spec fn is_climbing(ranges: [Range]) -> Bool {
  every j in 0..ranges.size, i in 0..j {
    ranges[i].low <= ranges[j].low and ranges[i].high <= ranges[j].high
  }
}

spec fn has_inside(ranges: [Range], outer: Range) -> Bool {
  any range in ranges { outer.low <= range.low and range.high <= outer.high }
}

spec fn is_as_wide_as(range: Range, tolerance: Int) -> Bool {
  tolerance * (range.high + range.low) <= (range.high - range.low) * million
}

spec fn is_shelved(shelf: [Entry], tightest: Int) -> Bool {
  is_rising(shelf) and every entry in shelf { is_as_wide_as(entry.range, tightest) }
}
