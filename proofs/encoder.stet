// Why each hour that's added keeps the encoder's claims.

part of perimeter

spec fn follows_truth(true_fire: TrueFire, truth: Truth) -> Bool {
  true_fire.unreached.grid == truth.grid
    and true_fire.tolerance() == min(truth.tolerance, most_tolerance_used)
    and (every area in truth.hours { area.bits.grid == truth.grid })
    and every cell: Cell {
      true_fire.unreached.holds(cell)
        == (truth.grid.has(cell) and truth.first_hour(cell) == truth.hours.size)
    }
}

// Whether the homes that have burned and were painted too early have their true hours as
// corrections, and there are no others.
spec fn corrects_homes(homes: Homes, truth: Truth, coded_hours: [CodedHour]) -> Bool {
  homes.standing.grid == truth.grid
    and (every home in truth.homes { truth.grid.has(home) })
    and (every cell: Cell {
      homes.standing.holds(cell)
        == (truth.homes.has(cell) and truth.first_hour(cell) == truth.hours.size)
    })
    and every correction: Correction {
      hour = truth.first_hour(correction.cell)
      homes.corrections.has(correction)
        == (truth.homes.has(correction.cell)
          and painted_hour(coded_hours, correction.cell) < hour < truth.hours.size
          and correction.hour is some(corrected)
          and corrected == hour)
    }
}

proof fn hour_keeps_rules(
  truth: Truth,
  burned: Area,
  coded_hours: [CodedHour],
  coded: CodedHour,
  before: TrueFire,
  after: TrueFire,
) {
  spec grid = truth.grid
  spec next = truth.with_hour(burned)

  require coded_hours.size == truth.hours.size,
    burned.bits.grid == grid,
    follows_truth(before, truth)
  require is_chain(coded_hours, grid),
    ends_with(coded_hours, grid, coded.before),
    coded.change.leads(coded.before, coded.after)
  require every cell: Cell {
    if grid.has(cell) { truth.allows(cell, painted_hour(coded_hours, cell)) }
  }

  require after.unreached.grid == grid, after.tolerance() == before.tolerance()
  require every cell: Cell {
    after.unreached.holds(cell) == (before.unreached.holds(cell) and not burned.bits.holds(cell))
  }

  require every cell: Cell {
    not (before.unreached.holds(cell) and burned.bits.holds(cell) and coded.after.holds(cell))
  }

  require every cell: Cell {
    if after.forbidden.holds(cell) { coded.after.holds(cell) == coded.before.holds(cell) }
  }

  claim follows_truth(after, next)
  claim is_chain(coded_hours + [coded], grid)
    and ends_with(coded_hours + [coded], grid, coded.after)
  claim every cell: Cell {
    if grid.has(cell) { next.allows(cell, painted_hour(coded_hours + [coded], cell)) }
  }

  // The coder may use less than the whole tolerance.
  grids.nearer_is_near(after.tolerance(), truth.tolerance)
}

proof fn hour_keeps_homes(
  truth: Truth,
  burned: Area,
  coded_hours: [CodedHour],
  coded: CodedHour,
  before: Homes,
  after: Homes,
  growth: [Growth],
) {
  spec grid = truth.grid

  require coded_hours.size == truth.hours.size,
    coded_hours.size < max_hours,
    corrects_homes(before, truth, coded_hours)
  require ends_with(coded_hours, grid, coded.before),
    after.has_burned(before, growth, coded_hours.size, coded.before)
  require every cell: Cell {
    growth_has(growth, cell)
      == (truth.first_hour(cell) == coded_hours.size and burned.bits.holds(cell))
  }

  claim corrects_homes(after, truth.with_hour(burned), coded_hours + [coded])
}

spec fn is_true_to(story: Story, truth: Truth) -> Bool {
  story.header.grid == truth.grid
    and story.header.tolerance == truth.tolerance
    and story.header.hour_count == truth.hours.size
    and every cell: Cell {
      every hour in 0..truth.hours.size + 1 {
        if truth.grid.has(cell) and story.shows(cell, hour) { truth.is_kept(cell, hour) }
      }
    }
}

proof fn story_is_true(encoder: Encoder, story: Story) {
  require story.header == encoder.header, story.hours == encoder.coded_hours
  require every correction: Correction {
    cell = correction.cell
    is_spared = encoder.homes.standing.holds(cell) and not encoder.painter.unburned().holds(cell)
    story.corrections.has(correction)
      == (encoder.homes.corrections.has(correction) or (is_spared and correction.hour is none))
  }

  claim corrections_fit(story.corrections, story.header) and is_true_to(story, encoder.truth)

  truth = encoder.truth
  prove every correction in story.corrections {
    truth.homes.has(correction.cell)
      and (correction.hour else truth.hours.size) == truth.first_hour(correction.cell)
  }

  prove every home in truth.homes {
    painted_hour(story.hours, home) == truth.first_hour(home)
      or any correction in story.corrections { correction.cell == home }
  } by {
    hour = truth.first_hour(home)
    if painted_hour(story.hours, home) < hour {
      prove story.corrections.has(Correction {
        cell: home,
        hour: if hour < truth.hours.size { hour } else { none },
      })
    }
  }
}
