// The lemmas about walks. None of this is compiled.
part of maze

// Every start has been found, and all that's been found can be reached.
spec fn is_sound(maze: Maze, is_found: [Bool]) -> Bool {
  is_found.size == site_count
    and (every site: Site {
      if maze[site] == :start { is_found[site] }
    })
    and (every site: Site {
      if is_found[site] { is_reachable(maze, site) }
    })
}

// If the site has been found, so has all the open ground that it touches.
spec fn is_explored(maze: Maze, is_found: [Bool], site: Site) -> Bool {
  require is_found.size == site_count

  every next: Site {
    if is_found[site] and touches(site, next) and maze[next] == :open { is_found[next] }
  }
}

// One walk is enough to show that a site can be reached.
proof fn witness(maze: Maze, site: Site, steps: Steps) {
  require is_within(maze, site, steps.count)
  claim is_reachable(maze, site)
}

// A walk can go one step further.
pub proof fn step_on(maze: Maze, site: Site, next: Site) {
  require is_reachable(maze, site) and touches(site, next) and maze[next] == :open
  claim is_reachable(maze, next)

  prove every steps: Steps {
    if is_within(maze, site, steps.count) { is_reachable(maze, next) }
  } by {
    if steps.count >= 0 {
      witness(maze, next, Steps { count: steps.count + 1 })
    } else {
      witness(maze, next, Steps { count: 1 })
    }
  }
}

// Once every site has been explored, no walk can leave the ones that were found.
proof fn none_is_missed(maze: Maze, is_found: [Bool]) {
  require is_sound(maze, is_found) and every site: Site { is_explored(maze, is_found, site) }
  claim every site: Site {
    if is_reachable(maze, site) { is_found[site] }
  }

  prove every site: Site {
    every steps: Steps {
      if is_within(maze, site, steps.count) { is_found[site] }
    }
  } by {
    walk_is_found(maze, is_found, steps.count)
  }
}

proof fn walk_is_found(maze: Maze, is_found: [Bool], steps: Int) {
  require is_sound(maze, is_found) and every site: Site { is_explored(maze, is_found, site) }
  claim every site: Site {
    if is_within(maze, site, steps) { is_found[site] }
  }

  decreases max(steps, 0)

  if steps > 0 { walk_is_found(maze, is_found, steps - 1) }
}

// If the ground that can be reached in one maze is the same in another, it can be reached there
// too.
pub proof fn walks_survive(before: Maze, after: Maze) {
  require every site: Site {
    if is_reachable(before, site) { after[site] == before[site] }
  }

  claim every site: Site {
    if is_reachable(before, site) { is_reachable(after, site) }
  }

  prove every site: Site {
    every steps: Steps {
      if is_within(before, site, steps.count) { is_reachable(after, site) }
    }
  } by {
    walk_survives(before, after, steps)
  }
}

proof fn walk_survives(before: Maze, after: Maze, steps: Steps) {
  require every site: Site {
    if is_reachable(before, site) { after[site] == before[site] }
  }

  claim every site: Site {
    if is_within(before, site, steps.count) { is_within(after, site, steps.count) }
  }

  decreases max(steps.count, 0)

  if steps.count > 0 {
    walk_survives(before, after, Steps { count: steps.count - 1 })
  }
}
