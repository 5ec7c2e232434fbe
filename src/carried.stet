// What it means for an application to be carried over to a newer schedule without being altered.
// merge.stet does the carrying. This only judges its result, and shares none of its code.
import ../share/farms { Farm, with_id }

// Whether `carried` is to `latest` just what `wanted` was to `base`.
pub fn is_same_change(base: [Farm], wanted: [Farm], latest: [Farm], carried: [Farm]) -> Bool {
  // So no farm appears from nowhere.
  claim if result {
    every farm in carried {
      wanted.any(it => it.id == farm.id) or latest.any(it => it.id == farm.id)
    }
  }

  is_kept(order(base), order(wanted), order(latest), order(carried))
    and wanted.all(farm => is_kept_for(farm.id, base, wanted, latest, carried))
    and latest.all(farm => is_kept_for(farm.id, base, wanted, latest, carried))
}

fn order(farms: [Farm]) -> List<Int> { farms.map(farm => farm.id) }

// A farm that isn't in a list has no figures there, so this covers adding and removing too.
fn is_kept_for(id: Int, base: [Farm], wanted: [Farm], latest: [Farm], carried: [Farm]) -> Bool {
  (was, asked) = (with_id(base, id), with_id(wanted, id))
  (now, got) = (with_id(latest, id), with_id(carried, id))
  is_kept(was?.acres, asked?.acres, now?.acres, got?.acres)
    and is_kept(was?.travel, asked?.travel, now?.travel, got?.travel)
    and (got is none or got?.name == if now is none { asked?.name } else { now?.name })
}

// What the applicant left alone follows the latest schedule. What they changed still goes from the
// same old value to the same new one.
fn is_kept<T: Equal>(was: T, asked: T, now: T, got: T) -> Bool {
  if asked == was { got == now } else { now == was and got == asked }
}
