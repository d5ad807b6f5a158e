// A map of who gets what. It shows the number of dependents that the current household has.
import page
import ../../share/bands
import ../../share/cliffs { Cliff }
import ../../share/content { Content }
import ../../share/grid { Grid, Tile }
import ../../share/problems { Problem }
import ../../share/region { Household, Span }
import ../../share/wording
import ./outcome_badge { kind_class }

pub view CoverageMap(
  content: Content,
  problems: List<Problem>,
  household: Household?,
  cliff: Cliff?,
  on.pick: Household,
) {
  // A household that's outside the declared ranges isn't on the map.
  live anchor = if household is some(shown) and content.scope.has(shown) {
    shown
  } else {
    content.scope.first()
  }

  live slices = bands.all(content.scope, content.rules, :dependents)

  <figure class="card stack map">
    <figcaption class="row">
      <h2>"Who gets what"</h2>
      <div class="row end slices" role="group" aria-label="Dependents">
        <span class="muted">"Dependents"</span>
        <div class="segmented">
          for slice in @slices key slice.low {
            <SliceButton
              slice={slice}
              is_shown={slice.has(@anchor.dependents)}
              has_problem={problems.any(it => it.region().dependents.overlap(slice) is not none)}
              on.pick={on.pick(Household { ..@anchor, dependents: slice.low })}
            />
          }
        </div>
      </div>
    </figcaption>
    if grid.lay_out(content.scope, content.rules, @anchor.dependents) is some(laid_out) {
      <Tiles
        content={content}
        laid_out={laid_out}
        household={household}
        cliff={cliff}
        on.pick={on.pick(value)}
      />
      <small class="muted">
        "Each band is drawn the same size, so a single cent shows. Press one to meet its first household."
      </small>
    } else {
      <p class="empty">"These rules have too many boundaries to draw. They've all been checked."</p>
    }
  </figure>
}

view SliceButton(slice: Span, is_shown: Bool, has_problem: Bool, on.pick) {
  live words = wording.span(:dependents, slice)

  <button
    class="small"
    class.flagged={has_problem}
    aria-label="Dependents {@words}{if has_problem { ", with a problem" } else { "" }}"
    aria-pressed={is_shown}
    on.click={on.pick()}
  >
    {@words}
  </button>
}

view Tiles(
  content: Content,
  laid_out: Grid,
  household: Household?,
  cliff: Cliff?,
  on.pick: Household,
) {
  <div id="tiles" class="tiles">
    <div class="band">
      <span class="income">"Income"</span>
      <div class="cells">
        for age in laid_out.ages key age.low {
          <span class="age">{wording.age_heading(age)}</span>
        }
      </div>
    </div>
    for row in laid_out.rows key row.income.low {
      <div class="band">
        <span class="income">{wording.span(:income, row.income)}</span>
        <div class="cells">
          for tile in row.tiles key tile.region.age.low {
            <TileButton
              tile={tile}
              is_current={[household, cliff?.richer()].any(
                it => it is some(shown) and tile.region.has(shown)
              )}
              on.pick={on.pick(tile.region.first())}
            />
          }
        </div>
      </div>
      if cliff is some(shown) and shown.household.income == row.income.high {
        <CliffLine content={content} ages={laid_out.ages} cliff={shown}/>
      }
    }
  </div>
}

// Goes between two rows, and marks each band of age that has this cliff.
view CliffLine(content: Content, ages: List<Span>, cliff: Cliff) {
  task show {
    restart on cliff

    _ = await Window.next_frame()
    scroll_to_cliff()
  }

  <div class="band cliff">
    <strong class="income">"Cliff, {wording.jump(cliff)}"</strong>
    <div class="cells">
      for age in ages key age.low {
        here =
          cliffs.at(content.scope, content.rules, Household { ..cliff.household, age: age.low })
        if here?.identity() == cliff.identity() {
          <span
            class="age drop"
            role="img"
            aria-label="Cliff at {wording.phrase(:age, age)}"
          ></span>
        } else {
          <span class="age"></span>
        }
      }
    </div>
  </div>
}

// Brings the first mark to the middle of a large map. The page stays where it is, since on a phone
// the reader is up at the card.
fn scroll_to_cliff() {
  window = page.rect("#tiles") else return
  first_row = page.rect("#tiles .band + .band") else return
  mark = page.rect("#tiles .drop") else return
  left = mark.x - first_row.x - window.width / 2.0
  top = mark.y - first_row.y - window.height / 2.0
  Window.scroll("tiles", left.to_int() else 0, top.to_int() else 0)
}

view TileButton(tile: Tile, is_current: Bool, on.pick) {
  live (words, tone) = look_of(tile)
  live (income, age) =
    (wording.span(:income, tile.region.income), wording.span(:age, tile.region.age))

  <button
    class="plain tile {@tone}"
    style.flex-grow={tile.width}
    style.min-width="{tile.width * 5}rem"
    aria-label="{@words} for {@income}, age {@age}"
    aria-current={is_current}
    on.click={on.pick()}
  >
    <span>
      <strong>{@words}</strong>
      <small>{tile.rule_numbers.map(number => "R{number}").join(", ")}</small>
    </span>
  </button>
}

fn look_of(tile: Tile) -> (Text, Literal) {
  match tile.verdict {
    :settled(outcome) => (wording.outcome(outcome), kind_class(outcome))
    :conflict => ("Conflict", "in-conflict")
    :gap | :out_of_range => ("Gap", "in-gap")
  }
}
