// The shapes and colors from which a member cuts a patch, whether to sew it or to draw with it.
import ../../share/designs { Design, plain }
import ../../share/fabrics { Fabric }
import ./cloth { Swatch }
import ./cutting { Cutting, Shape }

pub view PatchPicker(palette: [Fabric], edit cutting: Cutting) {
  <ChoiceRow label="Shape">
    for shape in Shape.all {
      <Choice
        name="shape"
        aria-label={shape.label}
        design={Cutting { ..@cutting, shape }.design()}
        checked={shape == @cutting.shape}
        on.change={@cutting.shape = shape}
      />
    }
  </ChoiceRow>
  <ChoiceRow label="Color">
    for fabric in palette {
      <Choice
        name="main"
        aria-label={fabric.label}
        design={plain(fabric)}
        checked={fabric == @cutting.main}
        on.change={@cutting.choose_main(fabric)}
      />
    }
  </ChoiceRow>
  <ChoiceRow label="With">
    for fabric in palette {
      <Choice
        name="second"
        aria-label="With {fabric.name}"
        design={plain(fabric)}
        checked={fabric == @cutting.second}
        disabled={@cutting.shape == :square}
        on.change={@cutting.choose_second(fabric)}
      />
    }
  </ChoiceRow>
}

view ChoiceRow(label: Str, children: view()) {
  <div class="choices" role="radiogroup" aria-label={label}>
    <span class="muted">{label}</span>
    children()
  </div>
}

view Choice(design: Design, ...input) {
  <div class="choice"><Swatch design={design}/><input type="radio" .../></div>
}
