import ./fixtures { built, draw_from }
import ./source

const network_lines = """
  title T
  device r router
  port r:a
  port r:b
  port r:c

  """

// Each total of points can be made in only one way.
const master_lines = """
  cable r:b r:a
  setting r speed RIGHT
  setting r mtu 1500
  hint shared
  answer shared
  answer SECRET
  fault SLOW 1
    set r speed slow
    set r acl deny
    hint crawl
    answer SPEED-UP
  fault MOVED 2
    unplug r:a r:b
    plug r:c r:a
    unset r mtu
    hint lights
  """

fn file_for(extra_lines: Str, points: Size) -> List<u8> {
  master = built(network_lines + master_lines + extra_lines)
  student_file(master, draw_from(master.lab, points, "seed"))
}

table by_hand(points: Int) -> Str {
  0    => "cable r:a r:b\nsetting r mtu 1500\nsetting r speed RIGHT\nhint shared"
  1    => "cable r:a r:b\nsetting r acl deny\nsetting r mtu 1500\nsetting r speed slow\nhint shared\nhint crawl"
  else => "cable r:a r:c\nsetting r speed RIGHT\nhint shared\nhint lights"
}

test "a student's file is byte for byte one that was written with no faults or answers" {
  points = each(0..=2)
  expect file_for("", points) == source.build(network_lines + by_hand(points))
}

test "an answer, a fault's name and a value that was replaced are all gone" {
  file = file_for("", 3)
  expect not file.contains(each("SECRET", "SPEED-UP", "SLOW", "MOVED", "RIGHT", "1500", "ANSW"))
  expect file.contains(each("shared", "crawl", "lights", "slow"))
}

test "an undecided section blocks the file, a safe one is copied and a dropped one isn't" {
  expect file_for("\nsection ICON safe hex 00\nsection NOTE undecided hex 00", 1) fails Blocked {
    tags: ["NOTE"],
  }

  file = file_for("\nsection ICON safe hex 0102\nsection NOTE drop text SECRET", 1)
  expect container.decode(file)
    == container.decode(file_for("", 1)) + [Section { tag: "ICON", body: [1, 2] }]
}

test "an accepted repair changes nothing in a student's file" {
  points = each(0..=3)
  expect file_for("\n  accept r:c vlan OTHER", points) == file_for("", points)
}
