// How long the winter is, and what there is to feed in it.
import ../results
import ../store { change_ranch }
import ./field { Field, Group }

pub view WinterTab() {
  winter = store.ranch.winter

  <Group
    title="Until turnout"
    note="The cows and bulls that are left are fed from the season's end until turnout. They eat spare grass and then hay, and never the reserve. Hay that you already have for them belongs in the stack, under Grass."
  >
    <Field
      label="Weeks of winter"
      unit="weeks"
      limits={:winter_length}
      value={winter.weeks}
      on.change={change_ranch(it => it.winter.weeks = value)}
    />
    <Field
      label="Spare grass that can be grazed in winter"
      unit="%"
      limits={:share}
      value={winter.grazable}
      on.change={change_ranch(it => it.winter.grazable = value)}
    />
    <Field
      label="The most hay that you can get for the winter"
      unit="tons"
      limits={:amount}
      value={winter.most_hay_tons}
      on.change={change_ranch(it => it.winter.most_hay_tons = value)}
    />
    <p id="turnout">"Turnout is " <b>{results.date_of(store.ranch.weeks + winter.weeks)}</b> "."</p>
  </Group>
}
