const header = "seam,length_mm,pass,min_kj_mm,max_kj_mm\n"

fn refusal(rows: Str) -> Text {
  _ = parse(header + rows) catch e { return e.message }
  "accepted"
}

test "each seam gets its length and its passes" {
  expect parse(header + "7,300,1,0.8,1.2\n9, 12.5, 1, 1, 1\n7,300,2,1.005,2\n") == Map.of_pairs([
    (
      u32(7),
      SeamLimits {
        length: 3000,
        bands: [Band { min: 0.8, max: 1.2 }, Band { min: 1.005, max: 2 }],
      },
    ),
    (u32(9), SeamLimits { length: 125, bands: [Band { min: 1, max: 1 }] }),
  ])
}

test "limits that contradict themselves are refused" {
  expect refusal("") == "no seams are listed"
  expect refusal("7,300,2,1,2") == "expected pass 1 of seam 7, on line 2"
  expect refusal("7,300,1,1,2\n7,300,1,1,3") == "expected pass 2 of seam 7, on line 3"
  expect refusal("7,300,1,1,2\n7,301,2,1,2") == "seam 7 has two different lengths, on line 3"
  expect refusal("7,80,1,1,2\n7,79.9,2,1,2") == "seam 7 has two different lengths, on line 3"
  expect refusal("7,300,1,2,1") == "min_kj_mm is above max_kj_mm, on line 2"
}

test "a number that's out of range or too precise is refused" {
  expect refusal("0,300,1,1,2") == "seam: must be at least 1, on line 2"
  expect refusal("7,0,1,1,2") == "length_mm: must be from 0.1 to 429496729.4, on line 2"
  expect refusal("7,300,1,-1,2") == "min_kj_mm: can't be negative, on line 2"
  expect refusal("7,300,1,1,2.0001")
    == "max_kj_mm: must be a number with at most 3 decimal places, on line 2"
}
