// What holds of a run between the steps of its search.

part of cover

spec fn Run.is_sound(self) -> Bool {
  @has_sound_routes()
    and @first - 1 <= @next < @last
    and @has_sound_tasks()
    and @has_tasks_in_order()
    and are_ranked(@ends)
    and @ends.all(end => end.stretch_count < too_many)
    and @misses_no_node(@next + 1)
}

// Each route leads on from its node, or hasn't been found.
spec fn Run.has_sound_routes(self) -> Bool {
  @first < @last <= @fitter.outline.nodes.size
    and are_horizons(@horizons, @first, @last)
    and are_sound(@routes, @first, @last, @fitter)
    and (@opening.stretch_count == @last - @first + 1 or @opening.leads_on(@first, @last, @fitter))
}

spec fn are_horizons(horizons: [Size], first: Size, last: Size) -> Bool {
  horizons.size == Schedule { first, last }.count() and horizons.all(horizon => horizon <= last)
}

spec fn are_sound(routes: [Route], first: Int, last: Int, fitter: Fitter) -> Bool {
  routes.size == last + 1 - first and every i in 0..routes.size {
    (routes[i].stretch_count == 0 and routes[i].cost == 0.0)
      or routes[i].leads_on(first + i, last, fitter)
  }
}

spec fn Run.has_sound_tasks(self) -> Bool {
  every task in @tasks {
    task.is_sound(@first, @last, @opening.stretch_count, @fitter)
  }
}

// Its best route leads on, or is still the one that it started with.
spec fn Task.is_sound(self, first: Int, last: Int, opening: Int, fitter: Fitter) -> Bool {
  (start, to_beat) = if @is_review { (first, opening) } else { (@node, too_many) }
  first <= @node < last
    and @search.start == start
    and @search.is_sound(last)
    and (not @is_review or @search.has_own)
    and (@search.best.stretch_count >= to_beat or @search.best.leads_on(start, last, fitter))
}

spec fn Run.has_tasks_in_order(self) -> Bool {
  every i in 0..@tasks.size {
    @tasks[i].node >= @next
      and every later in i + 1..@tasks.size { @tasks[later].node <= @tasks[i].node }
  }
}

// Each node from `from` on has a route, or a task that has yet to record one.
spec fn Run.misses_no_node(self, from: Int) -> Bool {
  every node in from..@last {
    is_found(@routes, node - @first) or @tasks.any(task => task.will_record(node))
  }
}

spec fn are_recorded_if_done(tasks: [Task]) -> Bool {
  every task in tasks {
    task.is_recorded or task.is_review or not task.search.is_done
  }
}

spec fn is_found(routes: [Route], index: Int) -> Bool {
  0 <= index < routes.size and routes[index].stretch_count != 0
}

spec fn Task.will_record(self, node: Int) -> Bool {
  @node == node and not @is_review and not @is_recorded
}

// The search knows its own edge's route, or that this is shorter than no route at all.
spec fn Outlook.suits(self, task: Task, last: Int, fitter: Fitter) -> Bool {
  match @own {
    some(own) => not task.is_review and own.leads_on(task.node, last, fitter)
    none => task.is_review or task.search.is_done or @least_own <= too_many
  }
}

spec fn Outlook.is_complete_for(self, task: Task) -> Bool {
  @unsure.stretch_count == too_many and (task.is_review or task.search.is_done or @own is not none)
}

// What the search at the front has yet to do. Its last probed end only moves later in their order,
// and until that moves, its prospects only get fewer.
spec fn Run.front_work(self) -> (Int, Int, Int) {
  front = @tasks.first() else return (0, 0, 0)
  probed = front.search.last_probed
  (Int.max_value() - probed.stretch_count, probed.node, front.search.prospects.size())
}
