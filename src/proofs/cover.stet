// What holds of a run between the steps of its search.

part of cover

spec fn Run.is_sound(self) -> Bool {
  @has_sound_routes()
    and @first - 1 <= @next < @last
    and @has_sound_tasks()
    and @has_tasks_in_order()
    and are_ranked(@ends)
    and @ends.all(end => end.stretch_count < too_many and @routes.has_score(end.node))
    and @misses_no_node(@next + 1)
}

// Each route leads on from its node, or hasn't been found.
spec fn Run.has_sound_routes(self) -> Bool {
  @first < @last <= @fitter.outline.nodes.size
    and are_horizons(@horizons, @first, @last)
    and @routes.are_sound(@first, @last, @fitter)
    and if @opening is some(route) { route.leads_on(@first, @last, @fitter) }
}

spec fn are_horizons(horizons: [Size], first: Size, last: Size) -> Bool {
  horizons.size == Schedule { first, last }.count() and horizons.all(horizon => horizon <= last)
}

spec fn Run.has_sound_tasks(self) -> Bool {
  every task in @tasks { task.is_sound(@routes, @fitter) }
}

// Only a review may end without a route, and it never waits for an own edge.
spec fn Task.is_sound(self, routes: Routes, fitter: Fitter) -> Bool {
  routes.first <= @node < routes.last()
    and @search.start == (if @is_review { routes.first } else { @node })
    and @search.is_sound(routes)
    and @search.leads_on(routes.last(), fitter)
    and if @is_review { not @search.needs_own } else { @search.count_to_beat == too_many }
}

spec fn Task.is_unfinished(self) -> Bool { not @is_review and not @search.is_done }

// A node's review comes before its own search, and it has only one of those.
spec fn Run.has_tasks_in_order(self) -> Bool {
  every i in 0..@tasks.size {
    @tasks[i].node > @next and every later in i + 1..@tasks.size {
      @tasks[later].node < @tasks[i].node
        or (@tasks[later].node == @tasks[i].node and @tasks[i].is_review)
    }
  }
}

// Each node from `from` on has a route, or a task that has yet to record one.
spec fn Run.misses_no_node(self, from: Int) -> Bool {
  every node in from..@last {
    @routes.has_score(node) or @tasks.any(task => task.will_record(node))
  }
}

spec fn are_recorded_if_done(tasks: [Task]) -> Bool {
  every task in tasks {
    task.is_recorded or task.is_review or not task.search.is_done
  }
}

spec fn Task.will_record(self, node: Int) -> Bool {
  @node == node and not @is_review and not @is_recorded
}

// The search knows its own edge's route, or that this is shorter than no route at all.
spec fn Outlook.suits(self, task: Task, last: Int, fitter: Fitter) -> Bool {
  match @own {
    some(own) => not task.is_review and own.leads_on(task.node, last, fitter)
    none => task.is_review or task.search.is_done or @least_own <= too_many
  }
}

spec fn Outlook.is_complete_for(self, task: Task) -> Bool {
  @unsure.stretch_count == too_many and (task.is_review or task.search.is_done or @own is not none)
}

// What the search at the front has yet to do. Its last probed end only moves later in their order,
// and until that moves, its prospects only get fewer.
spec fn Run.front_work(self) -> (Int, Int, Int) {
  front = @tasks.first() else return (0, 0, 0)
  probed = front.search.last_probed
  (Int.max_value() - probed.stretch_count, probed.node, front.search.prospects.size())
}
