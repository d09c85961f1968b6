// Finds every place that has one of a label's guards, or both, by their shape alone.
//
// The strongest pair of marks is usually the label, but bolder or darker print outscores it. Here
// each guard is judged against its own quiet zone and bar, so the print beside it has no say.

part of locating

// Which end of a span a guard is at. It has an opening mark on the left, and a closing one on the
// right.
type Side = left | right

// A mark that's followed by the rest of a guard. The edge is the cell at which the label would
// begin or end. A blurred guard may pass for both kinds.
data Guard {
  edge: Place = 0,
  shape: F32 = 0.0,
  strength: F32 = 0.0,
  can_start: Bool = false,
  can_stop: Bool = false,
}

// The guards on one side, from left to right. A block is narrower than a quiet zone, so it has at
// most one.
data Guards {
  count: Size = 0,
  items: [Guard; max_samples / block_size] = [Guard {}; max_samples / block_size],
} where count <= items.size

spec fn Guards.are_within(self, cell_count: Int) -> Bool {
  every at in 0..@count { @items[at].edge <= cell_count }
}

// Visits every span that has a quiet zone and a start guard at one end, and a quiet zone and a stop
// guard at the other. There's no limit on how many, since enough print would then hide the label.
pub fn each_guarded_candidate(samples: [u8], visit: fn(Candidate)) {
  require samples.size <= max_samples

  var cells = Cells.of(samples)
  var lefts = Guards {}, rights = Guards {}
  for zoom in zooms {
    if zoom > cells.zoom { cells.halve() }
    for quarters in module_sizes {
      length = label_modules * quarters / 4
      slack = length * length_slack_percent / 100
      if cells.count < length - slack { return }

      find_guards(cells, quarters, edit lefts, edit rights)
      for left in lefts.items[..lefts.count] {
        for right in rights.items[..rights.count] {
          if (right.edge - left.edge - length).abs() > slack { continue }
          if not ((left.can_start and right.can_stop) or (left.can_stop and right.can_start)) {
            continue
          }

          span = Span { start: left.edge * zoom, end: right.edge * zoom }
          if has_room(span, samples.size) {
            visit(Candidate { span, strength: left.strength * right.strength })
          }
        }
      }
    }
  }
}

// What may be one guard. `middle` is that of its wide bar, and `module` is roughly a module's size,
// both in samples. `module` is negative if the digits would come before the guard.
pub data LoneGuard { end: End, middle: F32, module: F32 }

// Visits everything that has the shape of a quiet zone and a guard. It may be visited at several
// sizes, and as the guard of either end.
pub fn each_lone_guard(samples: [u8], visit: fn(LoneGuard)) {
  require samples.size <= max_samples

  var cells = Cells.of(samples)
  var lefts = Guards {}, rights = Guards {}
  for zoom in piece_zooms {
    if zoom > cells.zoom { cells.halve() }
    for quarters in module_sizes {
      mark = Mark.new(quarters)
      if cells.count < mark.size() + block_size { return }

      find_guards(cells, quarters, edit lefts, edit rights)
      for (guards, inward) in [
        (lefts.items[..lefts.count], 1),
        (rights.items[..rights.count], -1),
      ] {
        module = F32(inward * quarters * zoom) / 4.0
        for guard in guards {
          middle = F32((2 * guard.edge + inward * mark.bar) * zoom) / 2.0
          if guard.can_start { visit(LoneGuard { end: :start, middle, module }) }
          if guard.can_stop { visit(LoneGuard { end: :stop, middle, module }) }
        }
      }
    }
  }
}

// The marks of a label that's almost too noisy to combine have about this shape.
const least_shape: F32 = 0.3

simd fn find_guards(cells: Cells, quarters: Quarters, edit lefts: Guards, edit rights: Guards) {
  require Mark.new(quarters).size() + block_size <= cells.count

  claim lefts.are_within(cells.count) and rights.are_within(cells.count)

  (lefts.count, rights.count) = (0, 0)
  mark = Mark.new(quarters)
  last_start = cells.count - mark.size() - (block_size - 1)
  for block in 0..last_start.ceil_div(block_size) + 1 {
    invariant lefts.count <= block and rights.count <= block

    first = min(block * block_size, last_start)
    (openings, closings) = score_block(cells, mark, first, :shape)
    if highest(openings) >= least_shape {
      lefts.offer(guard_in(cells, quarters, first, openings, :left), mark)
    }

    if highest(closings) >= least_shape {
      rights.offer(guard_in(cells, quarters, first, closings, :right), mark)
    }
  }
}

// A mark at the end of one block is also seen from the next, and only its better view is kept.
fn Guards.offer(edit self, found: Guard?, mark: Mark) {
  require @count < @items.size

  guard = found else return
  if @count > 0 and guard.edge - @items[@count - 1].edge < mark.bar {
    if guard.shape > @items[@count - 1].shape { @items[@count - 1] = guard }
  } else {
    @items[@count] = guard
    @count += 1
  }
}

// Under a wrinkle, a guard's modules may be this much narrower or wider than the size being tried.
const stretches: [F32; 5] = [0.8, 0.9, 1.0, 1.1, 1.22]

// Returns the guard that begins with the block's best mark, if there is one.
fn guard_in(cells: Cells, quarters: Quarters, first: Size, shapes: Scores, side: Side) -> Guard? {
  require first + Mark.new(quarters).size() + block_size - 1 <= cells.count

  claim if result is some(guard) { guard.edge <= cells.count }

  mark = Mark.new(quarters)
  at = place_of_highest(shapes)
  bar = first + at + if side is :left { mark.quiet } else { mark.space }
  middle = F32(bar) + F32(mark.bar) / 2.0
  inward = F32(if side is :left { quarters } else { -quarters }) / 4.0

  var can_start = false, can_stop = false
  for stretch in stretches {
    kind = guard_kind(cells, middle, inward * stretch) else continue
    if kind is :start { can_start = true } else { can_stop = true }
  }

  if not (can_start or can_stop) { return none }
  (openings, closings) = score_block(cells, mark, first, :strength)
  (edge, strength) = if side is :left {
    (bar, openings[at])
  } else {
    (bar + mark.bar, closings[at])
  }

  Guard { edge, shape: shapes[at], strength, can_start, can_stop }
}

// Tests the parts of a guard against the level halfway between its quiet zone and its wide bar.
// They're measured in modules from that bar's middle, and `module` is negative on the right.
fn guard_kind(cells: Cells, middle: F32, module: F32) -> End? {
  halfway =
    (try cells.mean(middle, module, -10.5, -2.5) + try cells.mean(middle, module, -2.5, 2.5)) / 2.0
  for (from, to, is_dark) in shared_parts {
    if (try cells.mean(middle, module, from, to) < halfway) != is_dark { return none }
  }

  if try cells.mean(middle, module, 7.5, 10.5) < halfway { :stop } else { :start }
}

// What both guards have: a bar of 2, a space of 3 and a bar of 5, and beyond those a quiet zone.
// The wide ones are in pieces, so that fine print can't pass for them by its average.
const shared_parts: [(F32, F32, Bool); 8] = [
  (5.5, 7.5, true),
  (2.5, 5.5, false),
  (0.0, 2.5, true),
  (-2.5, 0.0, true),
  (-4.5, -2.5, false),
  (-6.5, -4.5, false),
  (-8.5, -6.5, false),
  (-10.5, -8.5, false),
]

// Returns none if the part isn't all in the trace.
inline fn Cells.mean(self, middle: F32, module: F32, from: F32, to: F32) -> F32? {
  a = try (middle + from * module + 0.5).to_int(0, @count)
  b = try (middle + to * module + 0.5).to_int(0, @count)
  F32(@sums[b] - @sums[a]) / F32(b - a)
}
