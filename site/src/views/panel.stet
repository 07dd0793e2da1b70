// The choices, in the order that a coin is made and then spent.
import widgets/tabs
import ../rules/assay { Section }
import ../rules/denomination { Denomination }
import ../rules/emblem { Emblem, Surround }
import ../rules/portrait { Beard, Chin, Collar, Facing, Hair, Headwear, Kin, Look, Nose, Portrait }
import ../rules/ruler { Ruler }
import ./controls { Choice }
import ./dials { AgeDials, StrikeDials }
import ./gallery { Gallery }
import ./section { SectionDrawing }
import ./value { ValueChoices }
import ./wording { ObverseField, ReverseFields }

pub table Step | title: Str {
  head         | "Head"
  emblem       | "Emblem"
  words        | "Words"
  value        | "Value"
  strike       | "Strike"
  age          | "Age"
}

// It's given the ruler and the chosen coin, so no control can reach another coin.
pub view Panel(edit ruler: Ruler, edit coin: Denomination, edit step: Step, section: Section?) {
  <aside class="panel" aria-label="Choices">
    <tabs.Tabs
      id="steps"
      aria-label="Steps"
      items={Step.all}
      selected={@step}
      on.select={@step = value}
    >
      view label(it) { {it.title} }
    </tabs.Tabs>
    <tabs.Panel id="steps" class="choices">
      match @step {
        :head => <HeadChoices head={edit @ruler.portrait}/>
        :emblem => <EmblemChoices coin={edit @coin}/>
        :words => <Words ruler={edit @ruler} coin={edit @coin}/>
        :value => <ValueChoices coin={edit @coin}/>
        :strike => <StrikeDials
          metal={edit @coin.metal}
          striking={edit @coin.striking}
          size={@coin.size}
        />
        :age => {
          <AgeDials age={edit @coin.age} clipping={edit @coin.striking.clipping}/>
          if section is some(cut) { <SectionDrawing section={cut}/> }
        }
      }
    </tabs.Panel>
  </aside>
}

view HeadChoices(edit head: Portrait) {
  <Choice
    name="Headwear"
    options={Headwear.all}
    title={it => it.title}
    chosen={edit @head.headwear}
  />
  <Choice name="Hair" options={Hair.all} title={it => it.title} chosen={edit @head.hair}/>
  <Choice name="Beard" options={Beard.all} title={it => it.title} chosen={edit @head.beard}/>
  <Choice name="Nose" options={Nose.all} title={it => it.title} chosen={edit @head.nose}/>
  <Choice name="Chin" options={Chin.all} title={it => it.title} chosen={edit @head.chin}/>
  <Choice name="Look" options={Look.all} title={it => it.title} chosen={edit @head.look}/>
  <Choice name="Kin" options={Kin.all} title={it => it.title} chosen={edit @head.kin}/>
  <Choice name="Collar" options={Collar.all} title={it => it.title} chosen={edit @head.collar}/>
  <Choice name="Facing" options={Facing.all} title={it => it.title} chosen={edit @head.facing}/>
}

view EmblemChoices(edit coin: Denomination) {
  <Gallery chosen={edit @coin.emblem}/>
  <Choice
    name="Surround"
    options={Surround.all}
    title={it => it.title}
    chosen={edit @coin.surround}
  />
}

view Words(edit ruler: Ruler, edit coin: Denomination) {
  <ObverseField ruler={edit @ruler}/>
  <ReverseFields coin={edit @coin}/>
  <p class="muted">
    "Every coin has the same head, and the same words round it. "
    "The mint has Latin letters with their accents, digits and a few stops. "
    "Small letters are struck as small capitals."
  </p>
}
