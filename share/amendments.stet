// Amendments that settle a gap or a conflict in one step, and touch nobody else.
import ./content { Content }
import ./region { Axis, Household, Region, Span, any_has }
import ./rule { Rule, is_covered }

// Puts rule `number` over these regions in place of its own. With none, the rule is removed.
pub data Reshape { number: Int, regions: List<Region> } where regions.size <= 6

// The first region keeps the rule's number, and each of the others becomes a new rule.
pub fn Reshape.applied_to(self, content: Content) -> Content {
  claim result.keeps_numbering_of(content)
  claim identical(result, Content { ..content, rules: result.rules, rules_made: result.rules_made })

  original = content.rule(@number) else return content
  first = @regions.first() else return content.removing_rule(@number)
  var amended = content.changing_rule(Rule { ..original, region: first })
  for region in @regions[1..] {
    invariant amended.keeps_numbering_of(content)
    invariant identical(amended, Content {
      ..content,
      rules: amended.rules,
      rules_made: amended.rules_made,
    })

    amended = amended.adding_rule(Rule { ..original, region }.terms())
  }

  amended
}

// Takes the households that `winner` covers out of `loser`. What would be left wholly outside
// `scope` is dropped, since it would be a rule for nobody.
pub fn give_way(scope: Region, loser: Rule, winner: Rule) -> Reshape {
  claim result.number == loser.number
  claim every household: Household {
    if scope.has(household) {
      any_has(result.regions, household)
        == (loser.region.has(household) and not winner.region.has(household))
    }
  }

  pieces = loser.region.without(winner.region).filter(piece => piece.overlap(scope) is not none)
  Reshape { number: loser.number, regions: pieces }
}

// A rule that borders a gap, and the region that it would have once it reached across.
pub data Stretch { rule: Rule, axis: Axis, region: Region }

pub fn Stretch.reshape(self) -> Reshape { Reshape { number: @rule.number, regions: [@region] } }

// The ways to cover a gap's first household by moving one boundary of one rule.
pub fn stretches(content: Content, gap: Region) -> List<Stretch> {
  content.rules.flat_map(rule => Axis.all.filter_map(axis => stretch(content, rule, gap, axis)))
}

fn stretch(content: Content, rule: Rule, gap: Region, axis: Axis) -> Stretch? {
  claim if result is some(found) { found.region.has(gap.first()) }

  // Nobody loses the rule, and nobody who already has an outcome gains it.
  claim if result is some(found) {
    every household: Household {
      if content.scope.has(household) and is_covered(content.rules, household) {
        found.region.has(household) == rule.region.has(household)
      }
    }
  }

  (own, missing) = (rule.region.along(axis), gap.along(axis))
  if own.high + 1 != missing.low and missing.high + 1 != own.low { return none }

  gained = try rule.region.replacing(axis, missing).overlap(content.scope)
  if not gained.has(gap.first()) { return none }
  if content.rules.any(other => other.region.overlap(gained) is not none) { return none }

  wider = Span { low: min(own.low, missing.low), high: max(own.high, missing.high) }
  Stretch { rule, axis, region: rule.region.replacing(axis, wider) }
}
