// Why the search is never wrong: each step keeps just the endings that there were, and each
// shortcut only drops a start that has none.
part of electrician

// The rest of a sign, and the circuit of each fuse.
spec data Ending { tubes: List<Tube>, plan: List<Nights> }

spec fn circuit_in(plan: [Nights], fuse: Fuse) -> Nights { plan.get(fuse - 1) else 0 }

spec fn lit_on(tubes: [Tube], plan: [Nights], night: Night) -> [Char] {
  first = tubes.first() else return []
  rest = lit_on(tubes[1..], plan, night)
  if includes(circuit_in(plan, first.fuse), night) { [first.letter] + rest } else { rest }
}

// A night with no message wants no letters.
spec fn Job.wanted(self, night: Night) -> [Char] {
  if night < @messages.size { @messages[night].letters } else { [] }
}

spec fn Job.is_sound(self, progress: Progress) -> Bool {
  progress.at <= @row.size and every night in 0..max_messages {
    progress.spelled[night] <= progress.at and progress.spelled[night] <= @wanted(night).size
  }
}

spec fn Job.is_rest(self, tubes: [Tube], at: Int) -> Bool {
  0 <= at and at + tubes.size == @row.size and every nth, tube in tubes {
    tube.letter == @row[at + nth]
      and tube.fuse <= @fuses
      and (@draft[at + nth] is none or @draft[at + nth] == tube.fuse)
  }
}

spec fn Job.is_ending(self, ending: Ending, progress: Progress) -> Bool {
  @is_sound(progress)
    and ending.plan.size == @fuses
    and @is_rest(ending.tubes, progress.at)
    and every night in 0..max_messages {
      lit_on(ending.tubes, ending.plan, night) == @wanted(night)[progress.spelled[night]..]
    }
}

spec fn Job.can_end(self, box: FuseBox, progress: Progress) -> Bool {
  any ending: Ending { box.allows(ending.plan) and @is_ending(ending, progress) }
}

spec fn Ending.starts_with(self, circuit: Nights) -> Bool {
  @tubes.size > 0 and circuit_in(@plan, @tubes[0].fuse) == circuit
}

spec fn Job.can_end_by(self, box: FuseBox, progress: Progress, circuit: Nights) -> Bool {
  any ending: Ending {
    box.allows(ending.plan) and @is_ending(ending, progress) and ending.starts_with(circuit)
  }
}

proof fn ends_with(job: Job, box: FuseBox, progress: Progress, ending: Ending) {
  require box.allows(ending.plan), job.is_ending(ending, progress)
  claim job.can_end(box, progress)
}

// One step.

spec fn Progress.follows(self, before: Progress, circuit: Nights) -> Bool {
  @at == before.at + 1 and every night in 0..max_messages {
    @spelled[night] == before.spelled[night] + if includes(circuit, night) { 1 } else { 0 }
  }
}

spec fn Job.wants_next(self, progress: Progress, night: Night) -> Bool {
  progress.at < @row.size and @wanted(night).get(progress.spelled[night]) == @row[progress.at]
}

spec fn Job.may_light(self, progress: Progress, circuit: Nights) -> Bool {
  progress.at < @row.size and every night in 0..max_messages {
    if includes(circuit, night) { @wants_next(progress, night) }
  }
}

proof fn first_letter_is_wanted(job: Job, progress: Progress, ending: Ending, circuit: Nights) {
  require job.is_ending(ending, progress), ending.starts_with(circuit)
  claim job.may_light(progress, circuit)
}

proof fn some_circuit_is_next(job: Job, box: FuseBox, progress: Progress, waiting: Nights) {
  require progress.at < job.row.size
  require every night in 0..max_messages {
    includes(waiting, night) == job.wants_next(progress, night)
  }

  claim if job.can_end(box, progress) {
    any circuit: Nights {
      is_inside(circuit, waiting) and job.can_end_by(box, progress, circuit)
    }
  }

  prove every ending: Ending {
    if box.allows(ending.plan) and job.is_ending(ending, progress) {
      any circuit: Nights {
        is_inside(circuit, waiting) and job.can_end_by(box, progress, circuit)
      }
    }
  } by {
    first = circuit_in(ending.plan, ending.tubes[0].fuse)
    first_letter_is_wanted(job, progress, ending, first)
  }
}

proof fn rest_is_ending(
  job: Job,
  progress: Progress,
  circuit: Nights,
  next: Progress,
  whole: Ending,
  rest: Ending,
) {
  require job.is_sound(progress), job.may_light(progress, circuit), next.follows(progress, circuit)
  require whole.starts_with(circuit), job.is_rest(whole.tubes, progress.at)
  require rest.plan == whole.plan, rest.tubes == whole.tubes[1..]
  claim job.is_ending(whole, progress) == job.is_ending(rest, next)
}

proof fn step_keeps_endings(
  job: Job,
  box: FuseBox,
  progress: Progress,
  circuit: Nights,
  next_box: FuseBox?,
  next: Progress,
) {
  require job.is_sound(progress), job.may_light(progress, circuit), next.follows(progress, circuit)
  require every plan: List<Nights> {
    (next_box is some(after) and after.allows(plan))
      == (box.allows(plan) and fuse_box.has_fuse_for(plan, circuit, job.draft[progress.at]))
  }

  claim job.is_sound(next)
  claim job.can_end_by(box, progress, circuit)
    == (next_box is some(after) and job.can_end(after, next))
  claim if job.can_end_by(box, progress, circuit) { job.can_end(box, next) }

  entry = job.draft[progress.at]
  prove every whole: Ending {
    if box.allows(whole.plan) and job.is_ending(whole, progress) and whole.starts_with(circuit) {
      next_box is some(after) and job.can_end(after, next) and job.can_end(box, next)
    }
  } by {
    rest = Ending { tubes: whole.tubes[1..], plan: whole.plan }
    rest_is_ending(job, progress, circuit, next, whole, rest)
  }

  prove every rest: Ending {
    if next_box is some(after) and after.allows(rest.plan) and job.is_ending(rest, next) {
      job.can_end_by(box, progress, circuit)
    }
  } by {
    fuse = entry else Fuse(1 + (rest.plan.find(circuit) else 0))
    whole = Ending {
      tubes: [Tube { letter: job.row[progress.at], fuse }] + rest.tubes,
      plan: rest.plan,
    }

    rest_is_ending(job, progress, circuit, next, whole, rest)
  }
}

proof fn last_place_ends(job: Job, box: FuseBox, progress: Progress) {
  require job.is_sound(progress), progress.at == job.row.size, box.size == job.fuses
  claim job.can_end(box, progress) == job.all_may_finish(box, progress)

  endings_have_a_chance(job, box, progress)
  if job.all_may_finish(box, progress) {
    ends_with(job, box, progress, Ending { tubes: [], plan: box.some_plan() })
  }
}

// Looking ahead, a night at a time.

spec fn are_nights_with(by_count: [Nights], letter: Char?, messages: [Message]) -> Bool {
  messages.size <= max_messages and every count, nights in by_count {
    every night, message in messages {
      includes(nights, night) == (message.letters.get(count) == letter)
    }
  }
}

spec fn may_be_lit(settled: Nights?, night: Night) -> Bool {
  if settled is some(circuit) { includes(circuit, night) } else { true }
}

spec fn may_be_dark(settled: Nights?, night: Night) -> Bool {
  if settled is some(circuit) { not includes(circuit, night) } else { true }
}

spec fn Job.may_finish(self, box: FuseBox, night: Night, at: Int, count: Int) -> Bool {
  decreases @row.size - at

  if at < 0 or at >= @row.size { return count >= @wanted(night).size }
  settled = if @draft[at] is some(fuse) { box.circuit_of(fuse) } else { none }
  (may_be_dark(settled, night) and @may_finish(box, night, at + 1, count))
    or (may_be_lit(settled, night)
      and @wanted(night).get(count) == @row[at]
      and @may_finish(box, night, at + 1, count + 1))
}

spec fn Job.all_may_finish(self, box: FuseBox, progress: Progress) -> Bool {
  every night in 0..@messages.size {
    @may_finish(box, night, progress.at, progress.spelled[night])
  }
}

spec fn Job.has_shape(self, chances: [NightsByCount]) -> Bool {
  chances.size == @row.size + 1 and every by_count in chances { by_count.size == @finished.size }
}

spec fn Job.are_chances_at(self, by_count: [Nights], box: FuseBox, at: Int) -> Bool {
  by_count.size == @finished.size and every count, nights in by_count {
    every night in 0..@messages.size {
      includes(nights, night) == @may_finish(box, night, at, count)
    }
  }
}

spec fn Job.are_chances(self, chances: [NightsByCount], box: FuseBox) -> Bool {
  @has_shape(chances) and every at, by_count in chances { @are_chances_at(by_count, box, at) }
}

proof fn night_has_a_chance(
  job: Job,
  box: FuseBox,
  tubes: [Tube],
  plan: [Nights],
  night: Night,
  at: Int,
  count: Int,
) {
  require box.allows(plan), plan.size == job.fuses, job.is_rest(tubes, at)
  require 0 <= count <= job.wanted(night).size
  require lit_on(tubes, plan, night) == job.wanted(night)[count..]
  claim job.may_finish(box, night, at, count)

  if tubes.size > 0 {
    step = if includes(circuit_in(plan, tubes[0].fuse), night) { 1 } else { 0 }
    night_has_a_chance(job, box, tubes[1..], plan, night, at + 1, count + step)
  }
}

proof fn endings_have_a_chance(job: Job, box: FuseBox, progress: Progress) {
  claim if job.can_end(box, progress) { job.all_may_finish(box, progress) }

  prove every ending: Ending {
    if box.allows(ending.plan) and job.is_ending(ending, progress) {
      job.all_may_finish(box, progress)
    }
  } by {
    prove every night in 0..job.messages.size {
      job.may_finish(box, night, progress.at, progress.spelled[night])
    } by {
      night_has_a_chance(
        job,
        box,
        ending.tubes,
        ending.plan,
        night,
        progress.at,
        progress.spelled[night],
      )
    }
  }
}

// A full box has a circuit for every letter that's still needed.

spec fn Need.is_true_of(self, messages: [Message]) -> Bool {
  @until.size == messages.size and every night, message in messages {
    every count in 0..=message.letters.size {
      message.letters[count..].has(@letter) == (count < @until[night])
    }
  }
}

spec fn Need.is_open(self, progress: Progress, night: Night) -> Bool {
  night < @until.size and progress.spelled[night] < @until[night]
}

spec fn Need.can_use(self, circuit: Nights, progress: Progress) -> Bool {
  every night in 0..max_messages {
    if includes(circuit, night) { @is_open(progress, night) }
  }
}

spec fn Need.can_be_served(self, circuits: [Nights], progress: Progress) -> Bool {
  every night in 0..max_messages {
    if @is_open(progress, night) {
      any circuit in circuits { includes(circuit, night) and @can_use(circuit, progress) }
    }
  }
}

proof fn lit_letter_has_a_tube(tubes: [Tube], plan: [Nights], night: Night, letter: Char) {
  claim lit_on(tubes, plan, night).has(letter) == any tube in tubes {
    tube.letter == letter and includes(circuit_in(plan, tube.fuse), night)
  }

  if tubes.size > 0 { lit_letter_has_a_tube(tubes[1..], plan, night, letter) }
}

proof fn ending_serves_need(
  job: Job,
  box: FuseBox,
  progress: Progress,
  ending: Ending,
  need: Need,
) {
  require box.is_full(), box.allows(ending.plan), job.is_ending(ending, progress)
  require need.is_true_of(job.messages)
  claim need.can_be_served(box.in_use(), progress)

  prove every night in 0..max_messages {
    need.is_open(progress, night) == any tube in ending.tubes {
      tube.letter == need.letter and includes(circuit_in(ending.plan, tube.fuse), night)
    }
  } by {
    lit_letter_has_a_tube(ending.tubes, ending.plan, night, need.letter)
  }

  prove every tube in ending.tubes { box.in_use().has(circuit_in(ending.plan, tube.fuse)) } by {
    fuse_box.full_box_has_every_circuit(box, ending.plan, circuit_in(ending.plan, tube.fuse))
  }

  prove every tube in ending.tubes {
    if tube.letter == need.letter { need.can_use(circuit_in(ending.plan, tube.fuse), progress) }
  }
}

proof fn full_box_serves_needs(job: Job, box: FuseBox, progress: Progress) {
  claim if box.is_full() and job.can_end(box, progress) {
    every need in job.needs { need.can_be_served(box.in_use(), progress) }
  }

  prove every ending: Ending {
    if box.is_full() and box.allows(ending.plan) and job.is_ending(ending, progress) {
      every need in job.needs { need.can_be_served(box.in_use(), progress) }
    }
  } by {
    prove every need in job.needs { need.can_be_served(box.in_use(), progress) } by {
      ending_serves_need(job, box, progress, ending, need)
    }
  }
}

// Two fuses that the rest of the draft doesn't use can trade numbers.

spec fn traded(tube: Tube, one: Fuse, other: Fuse) -> Tube {
  fuse = if tube.fuse == one { other } else if tube.fuse == other { one } else { tube.fuse }
  Tube { ..tube, fuse }
}

proof fn lit_alike(
  tubes: [Tube],
  plan: [Nights],
  others: [Tube],
  other_plan: [Nights],
  night: Night,
) {
  require tubes.size == others.size
  require every at, tube in tubes {
    tube.letter == others[at].letter
      and circuit_in(plan, tube.fuse) == circuit_in(other_plan, others[at].fuse)
  }

  claim lit_on(tubes, plan, night) == lit_on(others, other_plan, night)

  if tubes.size > 0 { lit_alike(tubes[1..], plan, others[1..], other_plan, night) }
}

proof fn swap_keeps_endings(
  job: Job,
  box: FuseBox,
  swapped: FuseBox,
  progress: Progress,
  one: Fuse,
  other: Fuse,
) {
  require job.is_sound(progress), one <= job.fuses, other <= job.fuses
  require not job.draft[progress.at..].has(one), not job.draft[progress.at..].has(other)
  require every plan: List<Nights> {
    if box.allows(plan) { swapped.allows(fuse_box.swapped_plan(plan, one, other)) }
  }

  claim if job.can_end(box, progress) { job.can_end(swapped, progress) }

  prove every ending: Ending {
    if box.allows(ending.plan) and job.is_ending(ending, progress) {
      job.can_end(swapped, progress)
    }
  } by {
    tubes = ending.tubes.map(tube => traded(tube, one, other))
    plan = fuse_box.swapped_plan(ending.plan, one, other)
    prove every night in 0..max_messages {
      lit_on(ending.tubes, ending.plan, night) == lit_on(tubes, plan, night)
    } by {
      lit_alike(ending.tubes, ending.plan, tubes, plan, night)
    }

    // This is the same ending, with the two numbers traded.
    ends_with(job, swapped, progress, Ending { tubes, plan })
  }
}

// What the search remembers.

// Whatever has been seen before place `from` may still be being tried.
spec fn Job.are_notes(self, notes: Notes, box: FuseBox, from: Int) -> Bool {
  @are_chances(notes.chances, box) and every progress: Progress {
    if notes.seen.has(progress) and progress.at >= from { not @can_end(box, progress) }
  }
}

spec fn Job.adds_dead_ends(self, before: Notes, after: Notes, box: FuseBox) -> Bool {
  after.chances == before.chances and every progress: Progress {
    if after.seen.has(progress) { before.seen.has(progress) or not @can_end(box, progress) }
  }
}

spec fn Job.has_dead_ends(self, notes_by_box: Map<FuseBox, Notes>) -> Bool {
  every box, notes in notes_by_box { @are_notes(notes, box, from: 0) }
}

// An ending of the whole row is a sign that the judge accepts, and the other way around.

proof fn lit_as_pulled(tubes: [Tube], plan: [Nights], night: Night, pull: sign.Pull) {
  require every tube in tubes {
    sign.is_pulled(pull, tube.fuse) != includes(circuit_in(plan, tube.fuse), night)
  }

  claim sign.reading(tubes, pull) == lit_on(tubes, plan, night)

  if tubes.size > 0 { lit_as_pulled(tubes[1..], plan, night, pull) }
}

proof fn night_can_be_spelled(tubes: [Tube], plan: [Nights], night: Night) {
  claim sign.can_spell(tubes, lit_on(tubes, plan, night))

  dark = sign.pulled_fuses(sign.pull_count - 1)
    .filter(fuse => not includes(circuit_in(plan, fuse), night))
  prove every fuse in 1..=sign.max_fuses {
    dark.has(fuse) == not includes(circuit_in(plan, fuse), night)
  }

  lit_as_pulled(tubes, plan, night, sign.pull_of(dark))
}

proof fn endings_are_solutions(job: Job, puzzle: Puzzle) {
  require job.messages == puzzle.messages, job.fuses == puzzle.fuses
  claim if job.can_end(FuseBox.new(job.fuses), Progress {}) {
    drafts.can_be_finished(job.row, job.draft, puzzle)
  }

  prove every ending: Ending {
    if job.is_ending(ending, Progress {}) { drafts.can_be_finished(job.row, job.draft, puzzle) }
  } by {
    prove every night, message in job.messages {
      sign.can_spell(ending.tubes, message.letters)
    } by {
      night_can_be_spelled(ending.tubes, ending.plan, night)
    }
  }
}

spec fn plan_of(pulls: List<sign.Pull>, fuses: Int) -> [Nights] {
  require pulls.size <= max_messages, 0 <= fuses <= sign.max_fuses
  claim result.size == fuses and every at, circuit in result {
    every night in 0..max_messages {
      includes(circuit, night) == (night < pulls.size and not sign.is_pulled(pulls[night], at + 1))
    }
  }

  if fuses == 0 { return [] }
  plan_of(pulls, fuses - 1)
    + [night_sets.nights_where(pulls.map(pull => not sign.is_pulled(pull, fuses)))]
}

proof fn solutions_are_endings(job: Job, puzzle: Puzzle) {
  require job.messages == puzzle.messages, job.fuses == puzzle.fuses
  claim if drafts.can_be_finished(job.row, job.draft, puzzle) {
    job.can_end(FuseBox.new(job.fuses), Progress {})
  }

  box = FuseBox.new(job.fuses)
  prove every tubes: sign.Sign {
    if drafts.fills(tubes, job.row, job.draft)
        and sign.is_solution(tubes, puzzle.messages, puzzle.fuses) {
      job.can_end(box, Progress {})
    }
  } by {
    pulls = sign.pulls_for(tubes, job.messages)
    plan = plan_of(pulls, job.fuses)
    prove every night in 0..max_messages { lit_on(tubes, plan, night) == job.wanted(night) } by {
      lit_as_pulled(tubes, plan, night, pulls.get(night) else (sign.pull_count - 1))
    }

    ends_with(job, box, Progress {}, Ending { tubes, plan })
  }
}
