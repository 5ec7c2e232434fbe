// The rows that the server saves. state.stet has their tables.
import server/store
import ../share/farms { Farm, Farms }
import ../share/weeks { Zone }

pub type CanalName = Text
  where not it.is_blank() and it.char_count() <= 80, "Enter a name of up to 80 characters."

// `draft_farms` is the officer's list, until it's published.
pub data Canal { name: CanalName = "Our canal", zone: Zone = :india, draft_farms: List<Farm> = [] }

// The farms that share the water from `first_week` on, until a later schedule starts.
pub data Schedule { first_week: Int, farms: Farms }

// Says whose account speaks for a farm.
pub data Link { user_id: Text }

pub data LinkIndexes { user: store.Index<Text> }

pub LinkIndexes is store.Indexes<Int, Link> {
  fn add_keys(edit self, _farm_id: Int, link: Link) { @user.add(link.user_id) }
}
