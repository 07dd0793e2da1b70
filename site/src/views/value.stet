// What sets a coin apart as money.
import ../rules/sizing { CoinSize }
import ./controls { Dial }

pub view ValueChoices(edit size: CoinSize) {
  <Dial
    id="size"
    label="Size"
    reading="{@size} mm"
    low={12}
    high={45}
    setting={@size}
    on.turn={@size = value}
  />
}
