type Small = Int where 0 <= it <= 3
type Length = Int where 1 <= it <= 5

// With so few values, there are many ties.
data Sample { size: Small?, color: Small }

fn page_of(samples: [Sample], query: Query) -> ServerPage<Text> {
  var pager = Pager(query, "-color")
  for i, sample in samples {
    pager.add(i.zero_pad(5), field => match field {
      "size" => sample.size.map(size => Value.number(size)) else :blank
      "color" => :text("{sample.color}")
      else => :blank
    })
  }

  pager.page()
}

test "the pages in turn have every row once, in the order of a plain sort" (
  samples: List<Sample>,
  page_size: Length,
) {
  sort: Text = each("", "size", "-size", "color,-size", "nonsense")
  expected = List.filled_by(samples.size, i => i).sorted_by(i => {
    (is_blank, size, color) =
      (Int(samples[i].size is none), samples[i].size else 0, samples[i].color)
    match sort {
      "size" => (is_blank, size, -color)
      "-size" => (is_blank, -size, -color)
      "color,-size" => (color, is_blank, -size)
      else => (-color, 0, 0)
    }
  })

  var seen = List<Text>()
  for page in 1..=max(1, samples.size.ceil_div(page_size)) {
    found = page_of(samples, Query { sort, page, page_size })
    expect found.total == samples.size and found.rows.size <= page_size
    seen.extend(found.rows)
  }

  expect seen == expected.map(i => i.zero_pad(5))
}

test "a page past the last is the last, and a number that no page could have is the first" {
  samples = List.filled(5, Sample { size: none, color: 0 })
  for page in [0, -1, Int.min_value(), Int.max_value()] {
    expect page_of(samples, Query { page, page_size: 2 }).rows == ["00000", "00001"]
  }

  for page in [4, 0xff_ffff] {
    expect page_of(samples, Query { page, page_size: 2 }).rows == ["00004"]
  }
}

test "however many rows there are, none past the page's end is held" {
  var pager = Pager(Query { page: 2, page_size: 10 }, "size")
  for i in 0..1_000 { pager.add("{i}", _ => :number(-i)) }
  expect pager.kept.size == 20
}
