// The ways in which an author can settle the problem that's in front of her.
import calls
import icons { Icon }
import widgets/toasts
import ../../share/amendments { Reshape }
import ../../share/limits { Limits }
import ../../share/problems { Problem }
import ../../share/region { Household }
import ../../share/rule { Outcome, Rule }
import ../../share/wording
import ../../src/drafting
import ../../src/tables { Sheet }
import ./outcome_badge { OutcomeBadge }
import ./stamp { stamp_of }

// `outcome` is the one that the household would be given.
data Offer { key title: Text, effect: Text, outcome: Outcome, reshape: Reshape }

fn offers(sheet: Sheet, problem: Problem, household: Household) -> List<Offer> {
  match problem {
    :gap(gap) => amendments.stretches(sheet.content, gap, household).map(it => Offer {
      title: "Stretch R{it.rule.number}",
      effect: "It would cover {wording.phrase(it.axis, it.region.along(it.axis))}.",
      outcome: it.rule.outcome,
      reshape: it.reshape(),
    })
    :conflict(it) => [prevail(sheet, it.first, it.second), prevail(sheet, it.second, it.first)]
    :failing_test(_) => []
  }
}

fn prevail(sheet: Sheet, winner: Rule, loser: Rule) -> Offer {
  reshape = amendments.give_way(sheet.content.scope, loser, winner)
  effect = match reshape.regions.size {
    0 => "R{loser.number} would be removed."
    1 => "R{loser.number} would be narrowed."
    else => "R{loser.number} would be split into {reshape.regions.size} rules."
  }

  Offer { title: "Let R{winner.number} prevail", effect, outcome: winner.outcome, reshape }
}

// `household` is the one on the card, who may be any of those that have the problem.
// `on.write` asks for the form for a new rule over those ranges, and `on.rewrite` for that rule's.
pub view Remedies(
  sheet: Sheet,
  problem: Problem,
  household: Household,
  on.write: Limits,
  on.rewrite: Int,
) {
  <div class="remedies">
    for offer in offers(sheet, problem, household) { <OfferButton sheet={sheet} offer={offer}/> }
    if problem is :gap(uncovered) {
      <button on.click={on.write(Limits(uncovered))}>
        <Icon name={icons.plus}/>"Write a rule for this gap"
      </button>
    }
    for rule in sheet.content.rules if rule.region.has(household) {
      <button on.click={on.rewrite(rule.number)}>
        <Icon name={icons.pencil}/>"Rewrite R{rule.number}"
      </button>
    }
  </div>
}

view OfferButton(sheet: Sheet, offer: Offer) {
  live decision = calls.deciding_on(stamp_of(sheet))

  <button
    class="plain offer"
    aria-label={offer.title}
    aria-description="{wording.outcome(offer.outcome)}. {offer.effect}"
    on.click={
      await Server.drafting.reshape_rule(@decision.seen, offer.reshape)
      toasts.show("The table has been amended.", kind: :success)
    }
  >
    <span><strong>{offer.title}</strong><small class="muted">{offer.effect}</small></span>
    <OutcomeBadge outcome={offer.outcome}/>
  </button>
}
