import ./bench { Bench }

// The plinks in each second of a steady pour.
fn heard_in_a_pour() -> List<List<Plink>> {
  var bench = Bench(), seconds = List<List<Plink>>()
  bench.start_pouring()
  for _ in 0..13 {
    var plinks = List<Plink>()
    for _ in 0..120 {
      landings = bench.step().landings
      plinks.extend(landings.filter_map(landing => plink_of(landing, bench.kitchen)))
    }

    seconds.push(plinks)
  }

  seconds
}

fn mean_pitch(plinks: [Plink]) -> F64 { plinks.sum(plink => plink.pitch) / F64(plinks.size) }

test "a pour is silent until it lands, rises in pitch as the jar fills, and then stops" {
  seconds = heard_in_a_pour()
  expect seconds[0].is_empty() and seconds[12].is_empty()
  expect mean_pitch(seconds[7]) > 1.3 * mean_pitch(seconds[4])
  expect seconds.all(plinks => plinks.all(plink => 0.0 < plink.loudness < 0.1))
}
