// Finds the sites that can be reached by stepping from face to face. That answers both of the
// game's questions: which grains the string still holds, and which gaps the syrup can get into.
import ./grid { Site, neighbors, site_count, touches }

part maze_proofs

pub type Ground = start | open | closed
pub type Maze = List<Ground> where it.size == site_count

pub spec data Steps { count: Int }

// Whether a walk of at most this many steps leads from a start to the site, over open ground.
pub spec fn is_within(maze: Maze, site: Site, steps: Int) -> Bool {
  decreases max(steps, 0)

  match maze[site] {
    :start => true
    :closed => false
    :open => steps > 0
      and any other: Site { touches(site, other) and is_within(maze, other, steps - 1) }
  }
}

pub spec fn is_reachable(maze: Maze, site: Site) -> Bool {
  any steps: Steps { is_within(maze, site, steps.count) }
}

// Returns a flag for each site, which says whether it can be reached.
pub fn flood(maze: Maze) -> List<Bool> {
  claim result.size == site_count
  claim every site: Site { result[site] == is_reachable(maze, site) }

  var is_found = maze.map(ground => ground == :start)
  var waiting = List<Site>()
  for site in 0..site_count {
    invariant every seen in 0..site {
      if is_found[seen] { waiting.has(seen) }
    }

    if is_found[site] { waiting.push(site) }
  }

  while waiting.pop() is some(site) {
    // Only what can be reached is found, and each site that's found is explored or waiting to be.
    invariant is_sound(maze, is_found)
    invariant every seen in waiting { is_found[seen] }
    invariant every seen: Site { waiting.has(seen) or is_explored(maze, is_found, seen) }

    sides = neighbors(site)
    for side, next in sides {
      invariant is_sound(maze, is_found) and is_found[site]
      invariant every seen in waiting { is_found[seen] }
      invariant every seen: Site {
        seen == site or waiting.has(seen) or is_explored(maze, is_found, seen)
      }

      invariant every done in sides[..side] { maze[done] != :open or is_found[done] }

      if maze[next] == :open and not is_found[next] {
        proof step_on(maze, site, next)
        is_found[next] = true
        waiting.push(next)
      }
    }
  }

  proof none_is_missed(maze, is_found)
  is_found
}
