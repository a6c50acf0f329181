// Starts a probe for each letter, and then ends them: A answers, F fails, - is passed over, and .
// is left running.
fn played(letters: Str) -> History {
  var history = History.new()
  for number in 0..letters.size { history.begin(number, 3) }
  for number, letter in letters.bytes {
    match letter {
      'A' => history.end(Verdict { number, outcome: :answered })
      'F' => history.end(Verdict { number, outcome: :failed })
      '-' => history.end(Verdict { number, outcome: :passed_over })
      else => {}
    }
  }

  history
}

fn has_three_failures(letters: Str) -> Bool { played(letters).has_row(:failed, 3) }

test has_three_failures {
  ""       => false
  "AFF"    => false
  "AFFF"   => true
  "FFAF"   => false
  "AF.FF"  => false
  "AF-F-F" => true
  "FFF.F." => true
  "FFF.A"  => false
  "FFFAF"  => false
}

test "a late result completes or breaks a row" {
  outcome = each(Outcome.all)
  var history = played("AF.FF")
  history.end(Verdict { number: 2, outcome })
  expect history.has_row(:failed, 3) == (outcome is not :answered)
}

test "a row of replies counts only if no later probe has failed" {
  expect played("FAA.").has_row(:answered, 2)
  expect not played("AA.F").has_row(:answered, 1)
}

test "only a probe's first verdict counts" {
  var history = played("FFF")
  history.end(Verdict { number: 2, outcome: each(Outcome.all) })
  expect history == played("FFF")
}

test "the longest row is remembered across a gap, and a long run takes no more memory" {
  var history = History.new()
  for number in 1..=1000 {
    history.begin(number, 100)
    outcome: Outcome = if number <= 850 { :answered } else { :failed }
    if number != 950 { history.end(Verdict { number, outcome }) }
  }

  expect history.probes.size == 151 and not history.has_row(:failed, 100)
  history.end(Verdict { number: 950, outcome: :failed })
  expect history.has_row(:failed, 100) and history.probes.count(p => p.state is :failed) == 150
}
