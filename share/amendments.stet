// Amendments that cover a household in a gap, or settle a conflict, in one step.
import ./content { Content }
import ./region { Axis, Household, Region, Span, any_has }
import ./rule { Outcome, Rule, gives, is_covered, is_disputed }

// Puts rule `number` over these regions in place of its own. With none, the rule is removed.
pub data Reshape { number: Int, regions: List<Region> } where regions.size <= 6

// Some rule other than this one gives the household this outcome.
spec fn others_give(rules: [Rule], number: Int, household: Household, outcome: Outcome) -> Bool {
  any rule in rules {
    rule.number != number and rule.region.has(household) and rule.outcome == outcome
  }
}

// The first region keeps the rule's number, and each of the others becomes a new rule.
pub fn Reshape.applied_to(self, content: Content) -> Content {
  claim result.keeps_numbering_of(content)
  claim identical(result, Content { ..content, rules: result.rules, rules_made: result.rules_made })
  claim every rule in content.rules { rule.number == @number or result.rules.has(rule) }
  claim if content.rule(@number) is some(reshaped) {
    every household: Household {
      every outcome: Outcome {
        gives(result.rules, household, outcome)
          == (others_give(content.rules, @number, household, outcome)
            or (outcome == reshaped.outcome and any_has(@regions, household)))
      }
    }
  } else {
    result == content
  }

  original = content.rule(@number) else return content
  first = @regions.first() else return content.removing_rule(@number)
  var amended = content.changing_rule(Rule { ..original, region: first })
  for region in @regions[1..] {
    amended = amended.adding_rule(Rule { ..original, region }.terms())
  }

  amended
}

// Takes the households that `winner` covers out of `loser`. What would be left wholly outside
// `scope` is dropped, since it would be a rule for nobody.
pub fn give_way(scope: Region, loser: Rule, winner: Rule) -> Reshape {
  claim result.number == loser.number
  claim every household: Household {
    if scope.has(household) {
      any_has(result.regions, household)
        == (loser.region.has(household) and not winner.region.has(household))
    }
  }

  pieces = loser.region.without(winner.region).filter(piece => piece.overlap(scope) is not none)
  Reshape { number: loser.number, regions: pieces }
}

// What pressing "Let … prevail" does to the table. It's for the two rules of any conflict, in
// either order.
pub proof fn giving_way_settles_just_the_dispute(content: Content, loser: Rule, winner: Rule) {
  require content.is_well_numbered()
  require content.rules.has(loser), content.rules.has(winner), loser.outcome != winner.outcome

  spec amended = give_way(content.scope, loser, winner).applied_to(content)

  // Where both applied, the loser no longer has a say. Everyone else is treated just as before.
  claim every household: Household {
    every outcome: Outcome {
      if content.scope.has(household) {
        gives(amended.rules, household, outcome)
          == if loser.region.has(household) and winner.region.has(household) {
            others_give(content.rules, loser.number, household, outcome)
          } else {
            gives(content.rules, household, outcome)
          }
      }
    }
  }

  // It opens no gap, and starts no conflict.
  claim every household: Household {
    if content.scope.has(household) {
      is_covered(amended.rules, household) == is_covered(content.rules, household)
        and (is_disputed(content.rules, household) or not is_disputed(amended.rules, household))
    }
  }
}

// A rule, and the region that it would have once its boundary on `axis` had moved across a gap. The
// rule needn't touch the gap.
pub data Stretch { rule: Rule, axis: Axis, region: Region }

pub fn Stretch.reshape(self) -> Reshape { Reshape { number: @rule.number, regions: [@region] } }

// It reaches `shown`, who had no rule. Nobody loses the rule, and nobody who already has an outcome
// gains it.
spec fn Stretch.is_safe_in(self, content: Content, shown: Household) -> Bool {
  content.rules.has(@rule)
    and @region.has(shown)
    and content.scope.has(shown)
    and not is_covered(content.rules, shown)
    and every household: Household {
      if content.scope.has(household) and is_covered(content.rules, household) {
        @region.has(household) == @rule.region.has(household)
      }
    }
}

// One end of `own` has moved, up or down, to the far side of `missing`.
spec fn reaches_across(own: Span, moved: Span, missing: Span) -> Bool {
  (own.high < missing.low and moved.low == own.low and moved.high == missing.high)
    or (missing.high < own.low and moved.low == missing.low and moved.high == own.high)
}

// The axes are spelled out, so that one which the code left out would show.
spec fn moves_one_boundary(own: Region, moved: Region, gap: Region) -> Bool {
  (reaches_across(own.income, moved.income, gap.income)
      and moved.age == own.age
      and moved.dependents == own.dependents)
    or (reaches_across(own.age, moved.age, gap.age)
      and moved.income == own.income
      and moved.dependents == own.dependents)
    or (reaches_across(own.dependents, moved.dependents, gap.dependents)
      and moved.income == own.income
      and moved.age == own.age)
}

// In place of `own`, `moved` would cover `shown`, and take in nobody who has a rule.
spec fn fits(content: Content, own: Region, moved: Region, gap: Region, shown: Household) -> Bool {
  moves_one_boundary(own, moved, gap)
    and gap.has(shown)
    and content.scope.has(shown)
    and moved.has(shown)
    and every household: Household {
      if content.scope.has(household) and moved.has(household) and not own.has(household) {
        not is_covered(content.rules, household)
      }
    }
}

// The ways to cover the household on the card, by moving one boundary of one rule across her gap.
pub fn stretches(content: Content, gap: Region, shown: Household) -> List<Stretch> {
  claim every offered in result { offered.is_safe_in(content, shown) }
  claim every offered in result { moves_one_boundary(offered.rule.region, offered.region, gap) }
  claim every rule in content.rules {
    every moved: Region {
      if fits(content, rule.region, moved, gap, shown) {
        any offered in result { offered.rule == rule and offered.region == moved }
      }
    }
  }

  content.rules.flat_map(
    rule => Axis.all.filter_map(axis => stretch(content, rule, gap, shown, axis))
  )
}

fn stretch(content: Content, rule: Rule, gap: Region, shown: Household, axis: Axis) -> Stretch? {
  claim if result is some(found) {
    found.rule == rule
      and moves_one_boundary(rule.region, found.region, gap)
      and if content.rules.has(rule) { found.is_safe_in(content, shown) }
  }

  claim every moved: Region {
    if fits(content, rule.region, moved, gap, shown)
        and moved.along(axis) != rule.region.along(axis) {
      result is some(found) and found.region == moved
    }
  }

  (own, missing) = (rule.region.along(axis), gap.along(axis))
  added = if own.high < missing.low {
    Span { low: own.high + 1, high: missing.high }
  } else if missing.high < own.low {
    Span { low: missing.low, high: own.low - 1 }
  } else {
    return none
  }

  gained = try rule.region.replacing(axis, added).overlap(content.scope)
  if not gained.has(shown) { return none }

  // An overlap is never empty, so it has someone who would be taken in.
  prove every other in content.rules {
    if other.region.overlap(gained) is some(shared) {
      other.region.has(shared.first()) and gained.has(shared.first())
    }
  }

  if content.rules.any(other => other.region.overlap(gained) is not none) { return none }

  wider = Span { low: min(own.low, missing.low), high: max(own.high, missing.high) }
  Stretch { rule, axis, region: rule.region.replacing(axis, wider) }
}

// What pressing "Stretch …" does to the table. It may leave others in the gap uncovered.
pub proof fn stretching_settles_the_household_shown(
  content: Content,
  gap: Region,
  shown: Household,
  offered: Stretch,
) {
  require content.is_well_numbered(), stretches(content, gap, shown).has(offered)

  spec amended = offered.reshape().applied_to(content)
  claim rule.verdict(amended.scope, amended.rules, shown) == :settled(offered.rule.outcome)

  // Whoever had a rule is treated just as before, and whoever had none gets at most this outcome.
  claim every household: Household {
    every outcome: Outcome {
      if content.scope.has(household) {
        gives(amended.rules, household, outcome)
          == if is_covered(content.rules, household) {
            gives(content.rules, household, outcome)
          } else {
            offered.region.has(household) and outcome == offered.rule.outcome
          }
      }
    }
  }
}
