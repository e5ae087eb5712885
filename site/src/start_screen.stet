// Where a curator starts a quilt.
import locale
import router
import text_search
import widgets/combobox
import ../../share/designs { plain }
import ../../share/fabrics { Fabric }
import ../../share/plans { Allowance, Side }
import ../../src/curating
import ./cloth { Cloth, Swatch }
import ./layout { Field, Shell }
import ./samples { barn_raising }

const first_colors: List<Fabric> = [:linen, :cherry, :indigo]

view StartScreen() at "/start" in Shell {
  live zones = await Server.curating.time_zones()

  // The form sends its own fields. These follow them, for the preview.
  var rows: Side = 8
  var columns: Side = 8
  var allowance: Allowance = 3
  var colors = first_colors

  <title>"Start a quilt"</title>
  <header>
    <hgroup>
      <h1>"Start a quilt"</h1>
      <p>"You can rename it later. Everything else stays as you set it here."</p>
    </hgroup>
  </header>
  <div class="start">
    // allow(unchecked-edit): The fields only suggest values for a new quilt.
    <form
      class="card"
      on.submit={
        id = await Server.curating.start(form)
        router.push("/quilts/{id}")
      }
    >
      <Field label="Title" name="title" required autocomplete="off" placeholder="Winter Stars"/>
      <div class="numbers">
        <Field
          label="Rows"
          name="rows"
          type="number"
          value="8"
          required
          on.input={@rows = Side.of(value.to_int() else 0) else @rows}
        />
        <Field
          label="Columns"
          name="columns"
          type="number"
          value="8"
          required
          on.input={@columns = Side.of(value.to_int() else 0) else @columns}
        />
        <Field
          label="Patches a day"
          name="allowance"
          type="number"
          value="3"
          required
          on.input={@allowance = Allowance.of(value.to_int() else 0) else @allowance}
        />
      </div>
      <ColorChoices colors={edit @colors}/>
      <ZoneField zones={@zones}/>
      <footer><button class="primary">"Put it on the frame"</button></footer>
    </form>
    <Preview rows={@rows} columns={@columns} allowance={@allowance} colors={@colors}/>
  </div>
}

view ColorChoices(edit colors: List<Fabric>) {
  fn choose(fabric: Fabric, is_chosen: Bool) {
    @colors.retain(color => color != fabric)
    if is_chosen { @colors.push(fabric) }
  }

  <fieldset name="palette">
    <legend>"Colors"</legend>
    <div class="bolts">
      for fabric in Fabric.all {
        <label class="bolt">
          <input
            type="checkbox"
            name="palette"
            value={fabric.name}
            checked={first_colors.has(fabric)}
            on.change={choose(fabric, checked)}
          />
          <Swatch design={plain(fabric)}/>
          {fabric.label}
        </label>
      }
    </div>
    <small class="muted">"Pick 2 to 6. With fewer colors, patterns come more easily."</small>
  </fieldset>
}

view ZoneField(zones: [Text]) {
  var typed = ""
  live matches = zones.map(zone_option).filter(option => text_search.contains(option.label, @typed))

  <div>
    <label>
      "Time zone"
      <combobox.SearchableSelect
        name="time_zone"
        required
        options={@matches}
        initial={zone_option(locale.zone_name() else "UTC")}
        on.search={@typed = value}
      />
    </label>
    <small class="muted">"Everyone gets new patches at midnight there."</small>
  </div>
}

fn zone_option(name: Text) -> combobox.Option {
  combobox.Option { value: name, label: name.replace("_", " ") }
}

view Preview(rows: Side, columns: Side, allowance: Allowance, colors: [Fabric]) {
  live days = (rows * columns).ceil_div(5 * allowance)

  <figure>
    <div class="sampler">
      <Cloth grid={barn_raising(rows, columns, colors)} rows={rows} columns={columns}/>
    </div>
    <figcaption class="muted">
      "One way it could turn out. Five people could fill its {rows * columns} spaces in {@days.with_noun("day", "days")}."
    </figcaption>
  </figure>
}
