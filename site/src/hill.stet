// A book drawn as a range of hills. The land is an SVG that stretches to any width, and the labels
// are HTML on top of it, so that they don't stretch.
import ./hill_shape { Scale }

// What a chapter's strip of land is colored as.
pub type Ground = usual | steep | walked | skipped | unknown

// One chapter. Its heights are in tenths of a day, and `compared` is drawn as a dashed line.
pub data Strip {
  height: Int?,
  compared: Int? = none,
  ground: Ground,
  tip: Text,
  flag: Text? = none,
}

// With more chapters than this, a dot for each would hide the ridge.
const most_dots = 40
const most_axis_numbers = 16

pub view Hill(
  strips: List<Strip>,
  label: Str,
  legend: [(Ground, Text)],
  compared_label: Str? = none,
) {
  live scale = scale_of(strips)

  <figure class="hill card">
    <div class="plot" class.crowded={strips.size > most_dots} role="img" aria-label={label}>
      <Land strips={strips} scale={@scale}/>
      if strips.all(it => it.height is none) {
        <WhyFlat strips={strips} unreported="The hills will rise as chapters are reported."/>
      } else {
        for days in @scale.marks {
          <div class="mark" style.bottom="{@scale.percent(10 * days)}%">
            <span>{days.with_noun("day", "days")}</span>
          </div>
        }
      }
      <Labels strips={strips} scale={@scale}/>
    </div>
    <figcaption>
      for (ground, words) in legend if strips.any(it => it.ground == ground) key ground {
        <span><i class="swatch {ground.name}"></i> {words}</span>
      }
      if compared_label is some(words) and strips.any(it => it.compared is not none) {
        <span><i class="dashes"></i> {words}</span>
      }
    </figcaption>
  </figure>
}

// The land alone, for a card.
pub view SmallHill(strips: List<Strip>) {
  <div class="small-hill">
    <Land strips={strips} scale={scale_of(strips)}/>
    if strips.all(it => it.height is none) {
      <WhyFlat strips={strips} unreported="Nobody has been this way yet."/>
    }
  </div>
}

// A skipped chapter has no height, whatever others have reported.
view WhyFlat(strips: List<Strip>, unreported: Str) {
  <p class="unmapped">
    if strips.all(it => it.ground == :skipped) {
      "Every chapter was skipped."
    } else {
      {unreported}
    }
  </p>
}

fn scale_of(strips: [Strip]) -> Scale {
  hill_shape.scale_for(strips.filter_map(it => it.height) + strips.filter_map(it => it.compared))
}

// Each strip is drawn at full height, and the sky is then painted over it, down to the ridge.
view Land(strips: List<Strip>, scale: Scale) {
  live ridge = hill_shape.ridge(strips.map(it => it.height), scale)

  <svg viewBox="0 0 {strips.size} 100" preserveAspectRatio="none" aria-hidden="true">
    for index, strip in strips key index {
      <rect class={strip.ground.name} x={index} y="1" width="1" height="99"/>
    }
    <path class="sky" d="{@ridge} h1 V0 H-1 V100 H0 Z"/>
    <path class="ridge" d={@ridge}/>
    if strips.any(it => it.compared is not none) {
      <path class="compared" d={hill_shape.known_ridge(strips.map(it => it.compared), scale)}/>
    }
  </svg>
}

view Labels(strips: List<Strip>, scale: Scale) {
  live step = hill_shape.round_step(strips.size.ceil_div(most_axis_numbers))

  <div class="strips">
    for index, strip in strips key index {
      <div class="strip" class.far-half={2 * index >= strips.size} data-tip={strip.tip}>
        if strip.height is some(height) {
          if strip.flag is some(flag) {
            <span class="pole" style.bottom="{scale.percent(height)}%">
              <span class="flag">{flag}</span>
            </span>
          }
          <span class="dot" style.bottom="{scale.percent(height)}%"></span>
        }
        if (index + 1) % @step == 0 { <span class="axis-number">"{index + 1}"</span> }
      </div>
    }
  </div>
}
