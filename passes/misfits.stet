// What becomes of a call that has the best score, and doesn't fit in what's left of the allowance.

part of schedule

type Misfits =
  // Without a list of exports, it never will. Only a call that adds no bytes can shrink a function
  // or give bytes back, and those all come up first. So it's dropped, and so is every other that
  // adds more bytes than this, before it comes up.
  | dropped(Int)

  // With a list, a last call may give bytes back at any time. So its score is shelved, in its
  // shape's slot, and before each choice the best one there that fits rejoins the ranking.
  | shelved(Shelves)

fn Misfits.new(planned: Plan) -> Misfits {
  if planned.needs.has_list() {
    :shelved(Shelves.new(planned.shapes.size))
  } else {
    :dropped(Int.max_value())
  }
}

// A call that adds more bytes than this gets no score.
inline fn Misfits.max_growth(self) -> Int {
  if self is :dropped(growth) { growth } else { Int.max_value() }
}

inline fn Misfits.is_shelved(self, shape: u32) -> Bool {
  claim result == (@on_shelf(shape) is not none)

  self is :shelved(shelves) and shelves.has(shape)
}

// Forgets a shape's old score.
inline fn Misfits.forget(edit self, shape: u32) {
  claim @on_shelf(shape) is none, @differ_only_in(old self, shape)

  if edit self is :shelved(shelves) { shelves.remove(shape) }
}

inline fn Schedule.set_aside(edit self, best: Entry) {
  proved require @is_sound(), @has_come_up(best), @exact_cost(best.slot) > @bytes_left
  proved require @has_shelves_covered()
  claim @is_sound(), every shape: u32 { @is_ranked(shape) }
  claim @has_shelves_covered()

  proof if @misfits is :dropped(_) { free_calls_come_first(self, best) }
  if @ranking.ahead(8) is some(near) { @prefetch_target(near.slot) }
  cost = @cost(best.slot)
  match edit @misfits {
    :dropped(max_growth) => max_growth = @bytes_left
    :shelved(shelves) => shelves.put(Shelved { slot: best.slot, cost, score: best.score })
  }
}

// Puts the best shelved score that fits back in the ranking, if there is one. A call may have
// stopped being a last call since it was shelved, and then it costs more.
inline fn Schedule.recall_misfit(edit self) {
  proved require @is_sound(), every shape: u32 { @is_ranked(shape) }
  claim @is_sound(), every shape: u32 { @is_ranked(shape) }
  claim @has_shelves_covered()

  loop {
    invariant @is_sound(), every shape: u32 { @is_ranked(shape) }

    :shelved(shelves) = edit @misfits else return
    Shelved { slot: shape, .. } = shelves.take_best(@bytes_left, next => {
      prefetch_shape(@plan, @queues, next.slot)
      prefetch_function(@plan, next.score.site.caller)
    }) else return

    @prefetch_target(shape)
    @rescore(shape)
    if @fits(shape)
        and score_of(@plan, shape, @queues.first(shape), @misfits.max_growth()) is not none {
      return
    }
  }
}
