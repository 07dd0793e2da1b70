// The choices, in the order that a coin is made and then spent.
import widgets/tabs
import ./controls { Choice }
import ./design { Design }
import ./emblem { Emblem, Surround }
import ./portrait { Beard, Chin, Collar, Facing, Hair, Headwear, Kin, Look, Nose, Portrait }

table Step | title: Str {
  head     | "Head"
  emblem   | "Emblem"
}

pub view Panel(edit design: Design) {
  var step = Step.head

  <aside class="panel" aria-label="Choices">
    <tabs.Tabs
      id="steps"
      aria-label="Steps"
      items={Step.all}
      selected={@step}
      on.select={@step = value}
    >
      view label(it) { {it.title} }
    </tabs.Tabs>
    <tabs.Panel id="steps" class="choices">
      match @step {
        :head => <HeadChoices head={edit @design.portrait}/>
        :emblem => <EmblemChoices design={edit @design}/>
      }
    </tabs.Panel>
  </aside>
}

view HeadChoices(edit head: Portrait) {
  <Choice
    name="Headwear"
    options={Headwear.all}
    title={it => it.title}
    chosen={edit @head.headwear}
  />
  <Choice name="Hair" options={Hair.all} title={it => it.title} chosen={edit @head.hair}/>
  <Choice name="Beard" options={Beard.all} title={it => it.title} chosen={edit @head.beard}/>
  <Choice name="Nose" options={Nose.all} title={it => it.title} chosen={edit @head.nose}/>
  <Choice name="Chin" options={Chin.all} title={it => it.title} chosen={edit @head.chin}/>
  <Choice name="Look" options={Look.all} title={it => it.title} chosen={edit @head.look}/>
  <Choice name="Kin" options={Kin.all} title={it => it.title} chosen={edit @head.kin}/>
  <Choice name="Collar" options={Collar.all} title={it => it.title} chosen={edit @head.collar}/>
  <Choice name="Facing" options={Facing.all} title={it => it.title} chosen={edit @head.facing}/>
}

view EmblemChoices(edit design: Design) {
  <Choice name="Emblem" options={Emblem.all} title={it => it.title} chosen={edit @design.emblem}/>
  <Choice
    name="Surround"
    options={Surround.all}
    title={it => it.title}
    chosen={edit @design.surround}
  />
}
