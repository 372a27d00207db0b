import ./groups
import ./problems

fn stated_by(text: Str) -> Stated {
  var found = List<Problem>()
  read(groups.tokens(text), edit found)
}

fn severities(text: Str) -> List<problems.Severity> {
  var found = List<Problem>()
  _ = read(groups.tokens(text), edit found)
  found.map(problem => problem.severity)
}

test "weather and cloud may take several groups" {
  text = "24010KT 3000 -RA BR SCT004 BKN008"
  expect severities(text).is_empty() and missing(stated_by(text)).is_empty()
  expect stated_by(text).weather?.size == 2 and stated_by(text).clouds?.size == 2
}

test "CAVOK states visibility, weather and cloud at once" {
  expect stated_by("CAVOK") == stated_by("9999 NSW NSC")
  expect missing(stated_by("CAVOK")) == ["wind"]
}

test "an element that's stated twice is a mistake" {
  text = each(
    "24010KT 25012KT",
    "9999 4000",
    "CAVOK 4000",
    "CAVOK RA",
    "CAVOK BKN002",
    "BKN002 CAVOK",
    "NSC BKN002",
    "BKN002 NSC",
    "NSW RA",
    "RA NSW",
  )
  expect severities(text) == [:mistake]
}

test "groups in an unusual order still count" {
  expect severities("4000 24010KT") == [:caution] and severities("BKN020 BKN004") == [:caution]
  expect stated_by("4000 24010KT") == stated_by("24010KT 4000")
  expect stated_by("BKN020 BKN004").clouds?.size == 2
}
