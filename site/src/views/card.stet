// The coin's entry in the catalog, under the stage.
import ../rules/catalog { Entry, FaceEntry }

pub view Card(entry: Entry?) {
  <section class="entry" aria-label="Catalog entry">
    if entry is some(shown) {
      <header>
        <h2><bdi>{shown.title}</bdi> <small>{shown.particulars()}</small></h2>
        if shown.rate is some(rate) {
          <div class="rate">
            "{rate.count} "
            <bdi>{rate.title}</bdi>
            " = {rate.next_count} "
            <bdi>{rate.next_title}</bdi>
          </div>
        }
      </header>
      <dl>
        <FaceLines title="Obverse" face={shown.obverse}/>
        <FaceLines title="Reverse" face={shown.reverse}/>
        <div>
          <dt>"Condition"</dt>
          <dd class="lead">{shown.grade}</dd>
          <dd>{shown.history}</dd>
        </div>
      </dl>
      if shown.has_lost_letters() {
        <p>"Letters in [brackets] are on the die, but mostly off the edge of the coin."</p>
      }
    }
  </section>
}

view FaceLines(title: Str, face: FaceEntry) {
  <div>
    <dt>{title}</dt>
    <dd class="lead">
      if face.legend.is_empty() { "No inscription" } else { {face.legend} }
    </dd>
    <dd>{face.picture}</dd>
  </div>
}
