// The controls that choose what to paint with.
import icons { Icon }
import ../drawing/colors
import ../rules/field { Ink }
import ../rules/limits
import ../rules/tools { Tool }
import ../state/desk
import ../state/outcome
import ../state/painting
import ./entry { Entry }
import ./map { Chip }
import ./soil_sheet { SoilSheet }

pub view Tools() {
  var shows_soil = false

  <div class="tools">
    <label class="brush-size">
      "{(2 * painting.radius + 1) * desk.field.cell_meters} m"
      <input
        type="range"
        disabled={painting.tool != :brush}
        aria-label="Brush size"
        min="0"
        max="8"
        value={painting.radius}
        on.input={painting.choose_radius(value)}
      />
    </label>
    <div class="segmented" role="group" aria-label="Tool">
      for tool in Tool.all {
        <button
          class="small"
          aria-pressed={painting.tool == tool}
          aria-label={tool.label}
          data-tip={tool.label}
          data-tip-keys={tool.shortcut.upper_ascii()}
          on.click={painting.choose_tool(tool)}
        >
          match tool {
            :brush => <Icon name={icons.paintbrush}/>
            :rectangle => <Icon name={icons.square_dashed}/>
            :sample => <Icon name={icons.map_pin_plus}/>
            :fill => <Icon name={icons.paint_bucket}/>
          }
        </button>
      }
    </div>
    <button class="small" on.click={@shows_soil = true}>
      <Icon name={icons.flask_conical}/>"Soil samples"
    </button>
  </div>
  if @shows_soil { <SoilSheet on.close={@shows_soil = false}/> }
}

// This is the painted map's legend too.
pub view Inks() {
  marks = colors.scale_marks(outcome.scale_top)
  rates = if marks.has(painting.rate) { marks } else { marks + [painting.rate] }

  <div class="inks" role="group" aria-label="What to paint">
    for rate in rates {
      <InkButton ink={:crop(rate)} aria-label="{rate} kg/ha">
        <Chip color={colors.of_rate(rate, outcome.scale_top)}/>"{rate}"
      </InkButton>
    }
    <Entry
      label="Rate"
      unit="kg/ha"
      hint="Type any other rate to paint"
      shows_label={false}
      limits={limits.rate}
      amount={painting.rate}
      on.change={painting.type_rate(value)}
    />
    <div class="exclusions">
      <InkButton ink={:excluded} data-tip="Water, forest or anything else that must get nothing">
        <span class="color-chip hatched"></span>"Excluded"
      </InkButton>
      <InkButton
        ink={:back_to_crop(painting.rate)}
        id="back-to-crop"
        data-tip="Turns excluded ground into crop at {painting.rate} kg/ha"
      >
        <Icon name={icons.sprout}/>"Back to crop"
      </InkButton>
    </div>
  </div>
}

view InkButton(ink: Ink, children: view(), ...button) {
  <button
    class="plain ink"
    aria-pressed={painting.ink == ink}
    on.click={painting.choose_ink(ink)}
    ...
  >
    children()
  </button>
}
