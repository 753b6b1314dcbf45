// Why each hour that's added keeps the encoder's claims.

part of perimeter

spec fn follows_truth(limits: Limits, truth: Truth) -> Bool {
  limits.unreached.grid == truth.grid
    and limits.tolerance() == min(truth.tolerance, most_tolerance_used)
    and (every area in truth.hours { area.bits.grid == truth.grid })
    and every cell: Cell {
      limits.unreached.holds(cell)
        == (truth.grid.has(cell) and truth.first_hour(cell) == truth.hours.size)
    }
}

// Whether the homes that have burned and were painted too early have their true hours as
// corrections, and there are no others.
spec fn corrects_homes(homes: Homes, truth: Truth, steps: [Step]) -> Bool {
  homes.standing.grid == truth.grid
    and (every home in truth.homes { truth.grid.has(home) })
    and (every cell: Cell {
      homes.standing.holds(cell)
        == (truth.homes.has(cell) and truth.first_hour(cell) == truth.hours.size)
    })
    and every correction: Correction {
      hour = truth.first_hour(correction.cell)
      homes.corrections.has(correction)
        == (truth.homes.has(correction.cell)
          and painted_hour(steps, correction.cell) < hour < truth.hours.size
          and correction.hour is some(corrected)
          and corrected == hour)
    }
}

proof fn hour_keeps_rules(
  truth: Truth,
  burned: Area,
  steps: [Step],
  step: Step,
  before: Limits,
  after: Limits,
) {
  spec grid = truth.grid
  spec next = truth.with_hour(burned)

  require steps.size == truth.hours.size, burned.bits.grid == grid, follows_truth(before, truth)
  require is_chain(steps, grid),
    ends_with(steps, grid, step.before),
    step.change.leads(step.before, step.after)
  require every cell: Cell {
    if grid.has(cell) { truth.allows(cell, painted_hour(steps, cell)) }
  }

  require after.unreached.grid == grid, after.tolerance() == before.tolerance()
  require every cell: Cell {
    after.unreached.holds(cell) == (before.unreached.holds(cell) and not burned.bits.holds(cell))
  }

  require every cell: Cell {
    not (before.unreached.holds(cell) and burned.bits.holds(cell) and step.after.holds(cell))
  }

  require every cell: Cell {
    if after.forbidden.holds(cell) { step.after.holds(cell) == step.before.holds(cell) }
  }

  claim follows_truth(after, next)
  claim is_chain(steps + [step], grid) and ends_with(steps + [step], grid, step.after)
  claim every cell: Cell {
    if grid.has(cell) { next.allows(cell, painted_hour(steps + [step], cell)) }
  }

  // The limits may use less than the whole tolerance.
  grids.nearer_is_near(after.tolerance(), truth.tolerance)
}

proof fn hour_keeps_homes(
  truth: Truth,
  burned: Area,
  steps: [Step],
  step: Step,
  before: Homes,
  after: Homes,
  growth: [Growth],
) {
  spec grid = truth.grid

  require steps.size == truth.hours.size,
    steps.size < max_hours,
    corrects_homes(before, truth, steps)
  require ends_with(steps, grid, step.before),
    after.has_burned(before, growth, steps.size, step.before)
  require every cell: Cell {
    growth_has(growth, cell) == (truth.first_hour(cell) == steps.size and burned.bits.holds(cell))
  }

  claim corrects_homes(after, truth.with_hour(burned), steps + [step])
}

spec fn is_true_to(story: Story, truth: Truth) -> Bool {
  story.header.grid == truth.grid
    and story.header.tolerance == truth.tolerance
    and story.header.hour_count == truth.hours.size
    and every cell: Cell {
      every hour in 0..truth.hours.size + 1 {
        if truth.grid.has(cell) and story.shows(cell, hour) { truth.is_kept(cell, hour) }
      }
    }
}

proof fn story_is_true(encoder: Encoder, story: Story) {
  require story.header == encoder.header, story.steps == encoder.steps
  require every correction: Correction {
    cell = correction.cell
    is_spared = encoder.homes.standing.holds(cell) and not encoder.painter.unburned().holds(cell)
    story.corrections.has(correction)
      == (encoder.homes.corrections.has(correction) or (is_spared and correction.hour is none))
  }

  claim corrections_fit(story.corrections, story.header) and is_true_to(story, encoder.truth)

  truth = encoder.truth
  prove every correction in story.corrections {
    truth.homes.has(correction.cell)
      and (correction.hour else truth.hours.size) == truth.first_hour(correction.cell)
  }

  prove every home in truth.homes {
    painted_hour(story.steps, home) == truth.first_hour(home)
      or any correction in story.corrections { correction.cell == home }
  } by {
    hour = truth.first_hour(home)
    if painted_hour(story.steps, home) < hour {
      prove story.corrections.has(Correction {
        cell: home,
        hour: if hour < truth.hours.size { hour } else { none },
      })
    }
  }
}
