import ./finder { Conflict, TinyRule, numbered, tiny_rules }
import ./percent { Percent }
import ./region { TinyRegion, box, tiny_households }
import ./rule { Verdict }

fn content_of(scope: Region, rules: List<Rule>) -> Content {
  Content { title: "Levy", scope, rules, rules_made: rules.size }
}

fn verdict_in(content: Content, household: Household) -> Verdict {
  rule.verdict(content.scope, content.rules, household)
}

test "either neighbor of a missing cent can be stretched over it" {
  content = content_of(
    box((0, 900)),
    numbered([(box((0, 299)), :exempt), (box((301, 900)), :rate(Percent(10)))]),
  )
  expect stretches(content, box((300, 300)), box((300, 300)).first())
      .map(it => (it.rule.number, it.region))
    == [(1, box((0, 300))), (2, box((300, 900)))]
}

test "a rule isn't stretched over another" {
  rules =
    numbered([(box((0, 299)), :exempt), (box((300, 900), age: (65, 150)), :rate(Percent(10)))])
  gap = box((300, 900), age: (0, 64))
  found = stretches(content_of(box((0, 900)), rules), gap, gap.first())
  expect found.map(it => (it.rule.number, it.axis)) == [(2, Axis.age)]
}

test "a rule is stretched to a gap that it doesn't touch, if nobody on the way has a rule" {
  rules = numbered([
    (box((0, 100), age: (0, 64)), :exempt),
    (box((0, 200), age: (65, 150)), :rate(Percent(10))),
  ])
  (content, gap) = (content_of(box((0, 900)), rules), box((201, 900)))
  expect finder.gaps(content.scope, rules) == [box((101, 200), age: (0, 64)), gap]
  expect stretches(content, gap, gap.first()).map(it => (it.rule.number, it.region))
    == [(1, box((0, 900), age: (0, 64)))]
}

test "a rule that gives way is split, under new numbers, or removed if nothing is left" {
  scope = box((0, 900), age: (18, 150))
  rules =
    numbered([(box((0, 900)), :rate(Percent(10))), (box((300, 400), age: (18, 150)), :exempt)])
  split = give_way(scope, rules[0], rules[1]).applied_to(content_of(scope, rules))
  expect split.rules.map(it => (it.number, it.region))
    == [(1, box((0, 299))), (2, rules[1].region), (3, box((401, 900)))]
  expect give_way(scope, rules[1], rules[0]).applied_to(content_of(scope, rules)).rules
    == [rules[0]]
}

test "a stretch covers its household, and changes nobody's outcome" (
  within: TinyRegion,
  drawn: List<TinyRule>,
) {
  content = content_of(within.region(), tiny_rules(drawn))
  gaps = finder.gaps(content.scope, content.rules)
  for shown in tiny_households() {
    gap = gaps.first_where(it => it.has(shown)) else continue
    for offered in stretches(content, gap, shown) {
      amended = offered.reshape().applied_to(content)
      expect verdict_in(amended, shown) == :settled(offered.rule.outcome)
      for household in tiny_households() {
        was = verdict_in(content, household)
        expect was is :gap or verdict_in(amended, household) == was
      }
    }
  }
}

test "giving way leaves no gap, and touches only the disputed" (
  within: TinyRegion,
  drawn: List<TinyRule>,
) {
  content = content_of(within.region(), tiny_rules(drawn))
  Conflict { first, second, region: disputed } =
    finder.conflicts(content.scope, content.rules).first() else return
  amended = give_way(content.scope, first, second).applied_to(content)
  for household in tiny_households() {
    now = verdict_in(amended, household)
    if disputed.has(household) {
      expect now is :conflict or now == :settled(second.outcome)
    } else {
      expect now == verdict_in(content, household)
    }
  }
}
