import site
import ./stage { Stage }

const config = site.Config { base: "./", wasm: ["site/src/workshop"] }

view Page() {
  <main class="dark">
    <h1>"Coin of a Small Kingdom"</h1>
    <Stage/>
  </main>
}
