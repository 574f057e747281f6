// Why neither way of changing the components can put one inside itself.
part of nesting

// Taking out parts or components makes no loop.
pub proof fn less_makes_no_loop(was: Components, now: Components) {
  require has_no_loop(was)
  require every id, holder in now {
    was.has(id) and every part in holder.parts { was[id].parts.has(part) }
  }

  claim has_no_loop(now)

  prove every id, holder in now { not all_within(now, holder.parts).has(id) } by {
    prove encloses(all_within(was, was[id].parts), now, holder.parts)
  }
}

// Nor does giving one component new parts, if it isn't inside any of them.
pub proof fn new_parts_make_no_loop(was: Components, now: Components, changed: ComponentId) {
  require has_no_loop(was) and now.has(changed)
  require was.has(changed) or every _, holder in was { not holder.parts.has(changed) }
  require not now[changed].parts.has(changed)
  require every id: ComponentId { id == changed or now.get(id) == was.get(id) }
  require not all_within(was, now[changed].parts).has(changed)
  claim has_no_loop(now)

  spec added = all_within(was, now[changed].parts)
  prove encloses(added, now, now[changed].parts)
  prove every id, holder in now { not all_within(now, holder.parts).has(id) } by {
    if id != changed {
      spec inside = all_within(was, holder.parts)
      if inside.has(changed) {
        prove if added.has(id) { encloses(added, was, holder.parts) }
        prove not added.has(id)
        spec both = now.keys().filter(other => inside.has(other) or added.has(other))
        prove encloses(both, now, holder.parts)
      } else {
        prove encloses(inside, now, holder.parts)
      }
    }
  }
}
