// Times the package on 200 different icons, with one call for each. The digest covers every bit of
// the answers, so two builds that print the same one agree.
//
// Usage: load [FIRST_ICON ICON_COUNT DECIMALS]

import fewer { Point, Simplified }
import io
import ./icon_set

data Total { time: Duration = 0s, nodes_before: Int = 0, nodes_after: Int = 0 }

fn main() {
  numbers = Env.args().map(arg => arg.to_int() else panic("the arguments are numbers"))
  first = numbers.get(0) else 0
  var totals = Map<Text, Total>(), digest: u64 = 0
  for number in first..first + (numbers.get(1) else 200) {
    icon = icon_set.icon(number)
    start = Clock.monotonic()
    answers = fewer.simplify(icon.outlines, icon.allowed_error, decimals: numbers.get(2))
    time = Clock.monotonic() - start
    for name in ["all", icon.name] {
      edit total = totals.get_or_insert(name, Total {})
      total.time += time
      total.nodes_before += icon.outlines.sum(outline => outline.nodes.size)
      total.nodes_after += answers.sum(answer => answer.outline.nodes.size)
    }

    for answer in answers { add_answer(answer, edit digest) }
  }

  for name in totals.keys().sorted() {
    total = totals.get(name) else panic("it's a key")
    milliseconds = (total.time.float_seconds() * 1000.0).to_fixed(1).pad_start(9)
    io.print_error(
      "{name.pad_end(28)}{milliseconds} ms  {total.nodes_before} -> {total.nodes_after} nodes"
    )
  }

  Console.print("digest {digest.hex(16)}")
}

fn add_answer(answer: Simplified, edit digest: u64) {
  for index in answer.sources + answer.corners { add(u64(index), edit digest) }
  for node in answer.outline.nodes {
    add_point(node.point, edit digest)
    if node.handles is some(handles) {
      add_point(handles.first, edit digest)
      add_point(handles.second, edit digest)
    }
  }

  if answer.worst is some(mark) {
    add_point(mark.sample, edit digest)
    add_point(mark.nearest, edit digest)
    add(mark.error.bits(), edit digest)
  }
}

fn add_point(point: Point, edit digest: u64) {
  add(point.x.bits(), edit digest)
  add(point.y.bits(), edit digest)
}

fn add(word: u64, edit digest: u64) {
  digest = (digest.rotate_left(23) ^ word) *% 0x9e37_79b9_7f4a_7c15
}
