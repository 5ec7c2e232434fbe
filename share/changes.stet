// Says in words how one list of farms differs from another.
import ./farms { Farm, area, total_travel, with_id }
import ./words

// Gives a sentence for each difference, so there are none if the lists are the same.
pub fn describe(before: [Farm], after: [Farm]) -> List<Text> {
  var lines = List<Text>()
  for i, farm in after {
    if with_id(before, farm.id) is some(was) {
      lines.extend(altered_figures(was, farm))
    } else {
      place = if i == 0 { "the outlet" } else { after[i - 1].name }
      lines.push(
        "Add {farm.name}, with {words.acres(area(farm))} acres, {farm.travel} min from {place}"
      )
    }
  }

  for farm in before {
    if with_id(after, farm.id) is none { lines.push("Remove {farm.name}") }
  }

  moved = moved_stretch(before, after)
  if not moved.is_empty() {
    // With only a sign between them, names in Urdu would be shown in reverse.
    lines.push("New order: {moved.map(farm => farm.name).join(", then ")}")
  }

  lines
}

// The first difference and a count of the rest, for a list that has every application.
pub fn headline(before: [Farm], after: [Farm]) -> Text {
  lines = describe(before, after)
  first = lines.first() else return ""
  start = if first.size > 300 { "{first.first_bytes(300)}…" } else { Text(first) }
  if lines.size > 1 { "{start}, and {lines.size - 1} more" } else { start }
}

// Gives a sentence for each old farm whose travel minutes the applicant should check, since it now
// follows another farm, or the outlet.
pub fn to_check(before: [Farm], after: [Farm]) -> List<Text> {
  only_removes = after.all(farm => with_id(before, farm.id) is not none)
    and moved_stretch(before, after).is_empty()
  var lines = List<Text>()
  for i, farm in after {
    was_at = before.find_where(it => it.id == farm.id) else continue
    previous = after.get(i - 1)
    if previous?.id == before.get(was_at - 1)?.id { continue }

    // A removal passes its minutes on, unless the farm was moved away first.
    if only_removes {
      first_removed = (before.find_where(it => it.id == previous?.id) else -1) + 1
      has_lost_minutes =
        farm.travel == before[was_at].travel and total_travel(before[first_removed..was_at]) > 0
      if not has_lost_minutes { continue }
    }

    lines.push("{farm.name} now follows {previous?.name else "the outlet"}")
  }

  lines
}

fn altered_figures(was: Farm, farm: Farm) -> List<Text> {
  var lines = List<Text>()
  if farm.acres != was.acres {
    lines.push("{farm.name}: area from {words.acres(area(was))} to {words.acres(area(farm))} acres")
  }

  if farm.travel != was.travel {
    lines.push("{farm.name}: travel from {was.travel} to {farm.travel} min")
  }

  lines
}

// Of the farms in both lists, gives those from the first that's out of place to the last.
fn moved_stretch(before: [Farm], after: [Farm]) -> List<Farm> {
  old_order = before.filter(farm => with_id(after, farm.id) is not none)
  new_order = after.filter(farm => with_id(before, farm.id) is not none)
  var first: Int? = none, last = 0
  for i, farm in new_order {
    if old_order.get(i)?.id == farm.id { continue }
    first = first else i
    last = i
  }

  new_order[(first else return [])..last + 1]
}
