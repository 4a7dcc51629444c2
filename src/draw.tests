import ./network { Slot }

// A fault that changes one setting, which is its own unless it's given another's name.
fn fault(name: Str, points: Int, avoids: [Text] = [], key: Str = "") -> Fault {
  slot = Slot { owner: "r", key: if key.is_empty() { name } else { key } }
  Fault { name, points, changes: [:set(slot, name)], avoids: copy avoids }
}

fn drawn_names(edit deck: Deck, points: Size, seed: Str, student: Str) -> Text? {
  draw = try deck.draw(points, seed, student)
  draw.faults.map(fault => fault.name).sorted().join(" ")
}

type Few = Int where 0 <= it <= 8
data Sketch { extra_points: Few, avoids: [Few; 2], key: Few }

// Tries every subset of the faults, and returns the names in each that follows the rules.
fn every_choice(sketches: [Sketch], points: Int) -> List<Text> {
  var choices = List<Text>()
  for mask in 0..(1 << sketches.size) {
    picks = List.filled_by(sketches.size, at => at).filter(at => ((mask >> at) & 1) == 1)
    clashes = picks.any(i => picks.any(j => {
      i != j and (sketches[i].avoids.any(n => n == j) or sketches[i].key == sketches[j].key)
    }))

    if not clashes and picks.sum(at => 1 + sketches[at].extra_points) == points {
      choices.push(picks.map(at => "{at}").join(" "))
    }
  }

  choices
}

test "a draw follows the rules, and there's one whenever there can be" (
  all_sketches: [Sketch; 8],
  count: Few,
  seed: Text,
) {
  sketches = all_sketches[..count]
  var deck = Deck.new(List.filled_by(count, at => {
    sketch = sketches[at]
    fault("{at}", 1 + sketch.extra_points, sketch.avoids.map(n => "{n}"), "key {sketch.key}")
  }))

  for points in 0..25 {
    choices = every_choice(sketches, points)
    match drawn_names(edit deck, points, seed, "ann") {
      some(names) => expect choices.has(names)
      none => expect choices.is_empty()
    }
  }
}

test "every allowed choice turns up in a class" {
  var deck =
    Deck.new([fault("a", 1), fault("b", 2), fault("c", 2, ["a"]), fault("d", 3), fault("e", 1)])
  draws = List.filled_by(100, n => drawn_names(edit deck, 3, "seed", "student {n}") else "none")
  expect Set.of(draws) == Set.of(["a b", "b e", "c e", "d"])
}

test "faults that use the same port aren't drawn together" {
  var deck = Deck.new([
    Fault { name: "a", points: 1, changes: [:plug("r:1", "r:2")] },
    Fault { name: "b", points: 1, changes: [:plug("r:3", "r:1")] },
  ])

  expect deck.draw(2, "seed", "ann") is none
}

// If this changes, so does every file that an instructor makes again from an old seed.
test "a seed and a name always draw the same faults" {
  var deck = Deck.new(List.filled_by(20, n => fault("{n}", 1 + n % 3)))
  expect drawn_names(edit deck, 6, "spring", "ann") == "14 2"
  expect drawn_names(edit deck, 6, "spring", "bo") == "1 8 9"
  expect drawn_names(edit deck, 6, "autumn", "ann") == "11 18 19"
}

// A plain search would try each of the exponentially many choices in the next three tests.
test "an odd total of even faults is refused quickly" {
  var deck = Deck.new(List.filled_by(200, n => fault("{n}", 2)))
  expect deck.draw(101, "seed", "ann") is none
  expect deck.draw(Size.largest(), "seed", "ann") is none
}

test "the top difficulty is found among many alternatives for each setting" {
  var deck = Deck.new(List.filled_by(200, n => fault("{n}", 1 + n / 50, key: "key {n % 50}")))
  expect deck.draw(200, "seed", "ann") is not none
  expect deck.draw(201, "seed", "ann") is none
}

test "the top difficulty is found among rings of forbidden pairs" {
  // There are 20 rings of five, and each can give two.
  var deck = Deck.new(List.filled_by(100, n => fault("{n}", 1, ["{(n + 20) % 100}"])))
  expect deck.draw(40, "seed", "ann") is not none
  expect deck.draw(41, "seed", "ann") is none
}

// Returns 200 faults that are each worth one or two steps, and each avoid two others at random.
fn tangled_faults(step: Int, seed: u64) -> List<Fault> {
  var rng = random.new(seed)
  List.filled_by(200, n => {
    fault("{n}", step * (1 + n % 2), ["{rng.below(200)}", "{rng.below(200)}"])
  })
}

test "a small total is refused quickly when only a forbidden pair could make its last digit" {
  var deck = Deck.new(
    tangled_faults(5, 2) + [
      fault("one", 1, ["two", "10", "20", "30", "40"]),
      fault("two", 2, ["50", "60", "70", "80"]),
    ]
  )

  expect deck.draw(53, "seed", "ann") is none
  expect deck.draw(52, "seed", "ann") is not none
}

// Any small multiple of the step can be made, so the answer depends on the strays alone.
test "small totals are settled quickly when all but a few faults' points share a divisor" {
  (step, stray_count, seed) = (each(3, 5, 10), each(2..=4), each(1..=4))
  var rng = random.new(u64(seed))
  strays = List.filled_by(stray_count, at => {
    others = List.filled_by(at, n => "stray {n}").filter(_ => rng.below(4) > 0)
    avoids = others + List.filled_by(4, _ => "{rng.below(200)}")
    fault("stray {at}", 1 + rng.below(step - 1), avoids)
  })

  var allowed: List<List<Fault>> = [[]]
  for stray in strays {
    open = allowed.filter(picks => not picks.any(pick => stray.avoids.has(pick.name)))
    allowed.append(open.map(picks => picks + [stray]))
  }

  var deck = Deck.new(tangled_faults(step, u64(seed)) + strays)
  for points in (10 * step)..(11 * step) {
    expect (deck.draw(points, "seed", "ann") is not none)
      == allowed.any(picks => (points - picks.sum(pick => pick.points)) % step == 0)
  }
}
