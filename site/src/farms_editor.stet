// The list of farms as a form, in which figures are changed and farms are added, moved or removed.
import editing { Draft }
import icons { Icon }
import extra/sortable { Sortable }
import ../../share/farms { Farm }

// Where a farm is in the draft, and what to call it while its name may still be blank.
data Line { id: Int, position: Int, label: Text }

// The farms in `published` keep their names. Once there are any, a removal also keeps the time that
// water takes to reach the farms beyond it.
pub view FarmsEditor(edit farms: Draft<List<Farm>>, published: [Farm] = []) {
  live lines = List.filled_by(@farms.size, i => Line {
    id: @farms[i].id.value() else 0,
    position: i,
    label: published.first_where(farm => farm.id == @farms[i].id.value())?.name else "farm {i + 1}",
  })

  fn add_farm() {
    // The server gives a new farm its lasting id. This one only has to differ from the others.
    @farms.add().id.set(-1 - Random.below(1 << 50))
  }

  fn move(from: Int, to: Int) {
    farm = @farms.remove(from)
    @farms.insert(to, farm)
  }

  fn remove(id: Int) {
    position = @farms.find_where(farm => farm.id.value() == id) else return
    removed = @farms.remove(position)
    if published.is_empty() or position == @farms.size { return }
    (some(passed), some(own)) =
      (removed.travel.value(), @farms[position].travel.value()) else return

    // The sum may be too large, which the field then says.
    editing.enter(edit @farms[position].travel, "{passed + own}")
  }

  <div class="farms-editor">
    if not @lines.is_empty() {
      <div class="farm-fields headings" aria-hidden="true">
        <span>"Farm, in order from the outlet"</span>
        <span>"Acres"</span>
        <span>"Travel minutes"</span>
      </div>
    }
    <Sortable
      items={@lines}
      id={line => line.id}
      name={line => line.label}
      label="Farms"
      by_handle_only={true}
      on.move={move(value.from.index, value.to.index)}
    >
      view row(line) {
        <FarmFields
          farm={edit @farms[line.position]}
          label={line.label}
          saved={published.first_where(farm => farm.id == line.id)}
          on.remove={remove(line.id)}
        />
      }
    </Sortable>
    <button type="button" on.click={add_farm()}><Icon name={icons.plus}/>"Add a farm"</button>
  </div>
}

view FarmFields(edit farm: Draft<Farm>, label: Str, saved: Farm?, on.remove) {
  <div class="farm-fields">
    <div>
      if saved is none {
        <input aria-label="Name of {label}" placeholder="Farmer's name" value={edit @farm.name}/>
      } else {
        {label}
      }
    </div>
    <div class.altered={saved is some(was) and @farm.acres.value() != was.acres}>
      <input aria-label="Acres of {label}" inputmode="decimal" value={edit @farm.acres}/>
    </div>
    <div class.altered={saved is some(was) and @farm.travel.value() != was.travel}>
      <input aria-label="Travel minutes to {label}" inputmode="numeric" value={edit @farm.travel}/>
    </div>
    <button type="button" class="icon ghost" aria-label="Remove {label}" on.click={on.remove()}>
      <Icon name={icons.x}/>
    </button>
  </div>
}
