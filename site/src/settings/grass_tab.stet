// The pastures, the reserve and the hay.
import icons { Icon }
import extra/sortable { Sortable }
import ../model/ids { unused_id }
import ../model/ranch { Pasture }
import ../store { change_ranch }
import ./entry
import ./field { Field, Group, NumberBox }

pub view GrassTab() {
  winter_hay = if store.ranch.winter.weeks > 0 {
    "Include any hay that you're keeping for the winter."
  } else {
    "Leave out any hay that you need for after the season."
  }

  <Group
    title="Reserve and hay"
    note="The herd eats the grass above the reserve, then the hay, then the reserve, and then goes unfed. {winter_hay}"
  >
    <Field
      label="Reserve to leave standing"
      unit="lb/acre"
      limits={:rate}
      value={store.ranch.reserve_per_acre}
      on.change={change_ranch(it => it.reserve_per_acre = value)}
    />
    <Field
      label="Hay in the stack"
      unit="tons"
      limits={:amount}
      value={store.ranch.hay_tons}
      on.change={change_ranch(it => it.hay_tons = value)}
    />
    <Field
      label="Spare grass lost to wind and hooves"
      unit="%/week"
      limits={:fine}
      value={store.ranch.weather.weathering}
      on.change={change_ranch(it => it.weather.weathering = value)}
    />
  </Group>
  <Group
    title="Pastures"
    note="They're grazed from the top down. Growth is a percentage of the normal curve, which is under Rain."
  >
    <Sortable
      items={store.ranch.pastures}
      id={pasture => pasture.id}
      name={pasture => pasture.name}
      label="Pastures"
      by_handle_only
      class="pastures"
      on.move={
        await entry.finish()
        change_ranch(it => value.apply(edit it.pastures, pasture => pasture.id))
      }
    >
      view row(pasture) { <PastureFields pasture={pasture}/> }
    </Sortable>
    if store.ranch.pastures.is_empty() { <p>"With no pastures, the herd has only hay to eat."</p> }
    <button class="small" on.click={add_pasture()}><Icon name={icons.plus}/>"Add a pasture"</button>
  </Group>
}

fn add_pasture() {
  id = unused_id(store.ranch.pastures.map(pasture => pasture.id), store.ranch.pastures.size + 1)
  added = Pasture { id, name: "Pasture {id}", acres: 0, standing_per_acre: 0, vigor: 100 }
  change_ranch(it => it.pastures.push(added))
}

view PastureFields(pasture: Pasture) {
  fn change(make_change: fn(edit Pasture)) {
    change_ranch(it => {
      if edit it.pastures.first_where(other => other.id == pasture.id) is some(found) {
        make_change(edit found)
      }
    })
  }

  <div class="pasture">
    <input
      aria-label="{pasture.name}: name"
      value={pasture.name}
      on.change={if not value.is_blank() { change(it => it.name = value.trim()) }}
    />
    <button
      class="ghost icon small"
      aria-label="Remove {pasture.name}"
      on.click={change_ranch(it => it.pastures.retain(other => other.id != pasture.id))}
    >
      <Icon name={icons.x}/>
    </button>
    <div>
      <label>
        "Acres"
        <NumberBox
          label="{pasture.name}: acres"
          limits={:amount}
          value={pasture.acres}
          on.change={change(it => it.acres = value)}
        />
      </label>
      <label>
        "Standing lb/acre"
        <NumberBox
          label="{pasture.name}: standing"
          limits={:rate}
          value={pasture.standing_per_acre}
          on.change={change(it => it.standing_per_acre = value)}
        />
      </label>
      <label>
        "Growth %"
        <NumberBox
          label="{pasture.name}: growth"
          limits={:percent}
          value={pasture.vigor}
          on.change={change(it => it.vigor = value)}
        />
      </label>
    </div>
  </div>
}
