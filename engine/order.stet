// Puts things in an order in which each comes after all that it needs, or finds a loop.
// `needs[n]` lists what number n needs.

pub type Outcome = ordered(List<Size>) | looped(List<Size>)

// No such order can exist if there's a loop, since one of its members would have to come first.
pub spec fn is_in_order(needs: [List<Size>], order: [Size]) -> Bool {
  every at in 0..order.size {
    order[at] < needs.size and every need in needs[order[at]] { order[..at].has(need) }
  }
}

pub spec fn has_no_repeats(members: [Size]) -> Bool {
  every at in 0..members.size {
    every earlier in 0..at { members[earlier] != members[at] }
  }
}

// Each member needs the next.
pub spec fn is_chain(needs: [List<Size>], members: [Size]) -> Bool {
  (every member in members { member < needs.size })
    and every at in 1..members.size { needs[members[at - 1]].has(members[at]) }
}

pub spec fn is_loop(needs: [List<Size>], members: [Size]) -> Bool {
  members.size > 0 and is_chain(needs, members) and needs[members[members.size - 1]].has(members[0])
}

type Mark = unseen | on_path | placed

// The search keeps its own stack, so that a long chain can't overflow the real one.
pub fn sort(needs: [List<Size>]) -> Outcome {
  claim if result is :ordered(order) {
    is_in_order(needs, order)
      and has_no_repeats(order)
      and every n in 0..needs.size { order.has(n) }
  }

  claim if result is :looped(members) { is_loop(needs, members) }
  claim terminates

  var order = List<Size>(), marks = List.filled(needs.size, Mark.unseen)
  for start in 0..needs.size {
    invariant every n in 0..marks.size {
      if marks[n] is :placed { order.has(n) }
    }

    if marks[start] is :placed { continue }
    var path: List<Size> = [start]
    marks[start] = :on_path
    while path.last() is some(last) {
      decreases 2 * marks.count(mark => mark is :unseen) + path.size
      invariant marks.size == needs.size and is_in_order(needs, order) and is_chain(needs, path)

      invariant has_no_repeats(order) and every n in order { marks[n] is :placed }
      invariant has_no_repeats(path) and every n in path { marks[n] is :on_path }
      invariant every n in 0..start { order.has(n) }
      invariant if path.is_empty() { order.has(start) } else { path[0] == start }

      if needs[last].first_where(need => marks[need] is not :placed) is some(need) {
        if marks[need] is :on_path {
          first = path.find(need) else panic("only what's on the path is marked so")
          return :looped(path[first..])
        }

        marks[need] = :on_path
        path.push(need)
      } else {
        marks[last] = :placed
        order.push(last)
        _ = path.pop()
      }
    }
  }

  :ordered(order)
}
