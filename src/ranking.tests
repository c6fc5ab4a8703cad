import ./gears { Stage, Teeth }
import ./model { FewSweeps, Request, SmallGear, SmallTop }
import ./samples { design }
import ./tooth_counts { ToothCounts }
import ./train { Gearing }
import ./turns { TurnsRange }

fn among(counts: [Teeth]) -> Search {
  lists = counts.map(count => ToothCounts.read("{count}") else panic("a count is a list"))
  Search { teeth: tooth_counts.merged(lists) }
}

fn names(ranking: Ranking) -> List<Text> { ranking.shortlist.map(choice => "{choice.train}") }

expect rank(design(0.25, 10), among([]), 10) == Ranking { trains: 0, accepted: 0, shortlist: [] }

test "an even ratio beats an uneven one, which beats a rejected one" {
  // 35:34 creeps around the spool, and 55:35 repeats at sweep 7.
  ranking = rank(design(0.25, 10), among([55, 34, 35]), 3)
  expect names(ranking) == ["55:34", "35:34", "55:35"]
}

test "a ratio is listed once, with its smallest gears" {
  ranking = rank(design(0.25, 10), among([40, 10, 20]), 10)
  expect names(ranking) == ["10:10", "20:10", "40:10"]
  expect ranking.trains == 6 and ranking.accepted == 0
}

test "the ranking is the model's" (
  given: List<SmallGear>,
  sweeps: FewSweeps,
  top: SmallTop,
  hundredths: u8,
) {
  counts = Set.of(given.first_items(8).map(count => Teeth(count))).keys()
  asked = design(lay.Millimeters.units(10 * Int(hundredths)), sweeps)
  ranking = rank(asked, among(counts), top)
  expect names(ranking) == model.ranking(asked, Request { counts }).first_items(top).map(model.name)
  expect ranking.trains == counts.size * (counts.size + 1) / 2
  expect ranking.accepted == model.accepted(asked, Request { counts })
}

test "dropping choices along the way loses none of the best" {
  counts = List.filled_by(29, at => Teeth(12 + at))
  asked = design(0.9, 8)
  top = each(1, 7, 1000)
  expect names(rank(asked, among(counts), top))
    == model.ranking(asked, Request { counts }).first_items(top).map(model.name)
}

// The train that's shown for one ratio, if two stages are allowed.
fn shown(counts: [Teeth], turns: Str) -> List<Text> {
  search = Search { ..among(counts), stages: 2, turns: TurnsRange.read("{turns}-{turns}") }
  names(rank(design(0.25, 10), search, 10))
}

test "one pair is shown even if two would have fewer teeth" {
  expect shown([1, 2, 25, 100], "4") == ["100:25"]
}

test "fewer teeth in all count for more than a smaller first gear" {
  // 2:1,18:1 has the same products.
  expect shown([1, 2, 6, 18], "36") == ["6:1,6:1"]
}

test "of trains with as many teeth, the smallest from the left is shown" {
  expect shown([2, 5, 9, 11], "9.9") == ["9:2,11:5"]
  expect shown([2, 5, 9], "8.1") == ["9:2,9:5"]
}

test "a train that's found equals the same train when it's read" {
  search = Search { ..among([14, 17]), fixed: Stage { guide: 8, spool: 1 } }
  found = rank(design(0.25, 10), search, 10).shortlist.map(choice => choice.train)
  expect found.any(train => Gearing.read("8:1,14:17") == train)
}

test "every ratio of two stages is shown with the model's train" {
  counts = List.filled_by(11, at => Teeth(2 + at))
  asked = design(0.9, 4)
  top = each(1, 7, 10_000)
  ranking = rank(asked, Search { ..among(counts), stages: 2 }, top)
  request = Request { counts, stages: 2 }
  expect names(ranking) == model.ranking(asked, request).first_items(top).map(model.name)
  expect ranking.trains == 66 + 66 * 67 / 2
  expect ranking.accepted == model.accepted(asked, request)
}
