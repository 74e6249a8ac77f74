import ./grid { site_at }

// A maze that's closed everywhere but in its top left corner, which is drawn with S for a start
// and a dot for open ground.
fn maze_of(drawing: [Str]) -> Maze {
  var maze: Maze = List.filled(site_count, Ground.closed)
  for row, line in drawing {
    for column, mark in line.bytes {
      if mark != '#' {
        maze[site_at(column, row)] = if mark == 'S' { :start } else { :open }
      }
    }
  }

  maze
}

test "a flood goes round a bend, but not between two corners" {
  is_found = flood(maze_of(["S.#.", "#.#.", "..##", "##.."]))
  expect is_found.count(it => it) == 5
  expect is_found[site_at(0, 2)] and not is_found[site_at(2, 3)]
}

test "a flood doesn't wrap from the end of one row to the start of the next" {
  is_found = flood(maze_of(["#".repeat(63) + "S", ".."]))
  expect is_found.count(it => it) == 1
}
