// The dials for how a coin is struck, and for what becomes of it afterward.
import ../rules/age { Age, Years }
import ../rules/metal { Metal }
import ../rules/outline { Percent, Shape }
import ../rules/sizing { CoinSize, millimeters_per_unit }
import ../rules/strike { Shift, Striking }
import ./controls { Choice, Dial }

pub view StrikeDials(edit metal: Metal, edit striking: Striking, size: CoinSize) {
  <Choice name="Metal" options={Metal.all} title={it => it.title} chosen={edit @metal}/>
  <Choice name="Blank" options={Shape.all} title={it => it.title} chosen={edit @striking.shape}/>
  <Dial
    id="across"
    label="Off center, across"
    reading={shift_reading(@striking.right, size, "left", "right")}
    low={-30}
    high={30}
    setting={@striking.right}
    on.turn={@striking.right = value}
  />
  <Dial
    id="upright"
    label="Off center, up or down"
    reading={shift_reading(@striking.down, size, "up", "down")}
    low={-30}
    high={30}
    setting={@striking.down}
    on.turn={@striking.down = value}
  />
  <div class="row">
    <button on.click={@striking.seed = (@striking.seed + 1) % 10_000}>"Take another blank"</button>
    <button
      disabled={@striking.right == 0 and @striking.down == 0}
      on.click={@striking = Striking { ..@striking, right: 0, down: 0 }}
    >
      "Center the dies"
    </button>
  </div>
  <p class="muted">"Each blank has its own lumps, and is clipped in its own places."</p>
}

fn shift_reading(shift: Shift, size: CoinSize, backward: Str, forward: Str) -> Text {
  if shift == 0 { return "Centered" }
  millimeters = F64(shift.abs()) / 100.0 * millimeters_per_unit(size)
  "{millimeters.to_fixed(1)} mm {if shift < 0 { backward } else { forward }}"
}

pub view AgeDials(edit age: Age, edit clipping: Percent) {
  <Dial
    id="handled"
    label="Passed from hand to hand"
    reading={years_reading(@age.handled)}
    low={0}
    high={500}
    step={5}
    setting={@age.handled}
    on.turn={@age.handled = value}
  />
  <Dial
    id="clipping"
    label="Clipped at the edge"
    reading={clipping_reading(@clipping)}
    low={0}
    high={100}
    setting={@clipping}
    on.turn={@clipping = value}
  />
  <Dial
    id="buried"
    label="Buried in a hoard"
    reading={years_reading(@age.buried)}
    low={0}
    high={500}
    step={5}
    setting={@age.buried}
    on.turn={@age.buried = value}
  />
  <p class="muted">
    "Hands polish the high points, while tarnish gathers in the hollows. "
    "Soft metals wear sooner. The ground wears nothing away, but grows a crust."
  </p>
}

fn years_reading(years: Years) -> Text {
  if years == 0 { "Never" } else { "{years} years" }
}

table clipping_reading(clipping: Percent) -> Str {
  0       => "Never"
  1..=15  => "A sly shaving"
  16..=45 => "More than once"
  46..=75 => "Greedily"
  else    => "A hanging matter"
}
