// Every field that takes a number, and the edit that an entry in it asks for.
import ./casting { height_limits }
import ./clips { Clip, pace_limits }
import ./corrections { tolerance_limits }
import ./design { Design, Figures, Support }
import ./editing { Edit }
import ./figure { Figure }
import ./limits { Limits }
import ./numbers { Typed }
import ./plan { Plan }
import ./refusal { Refusal }
import ./schedule { Schedule }

pub type Field =
  | tolerance
  | pace(Clip)
  | length(Clip)
  | floors_cast
  | cast_height(floor: Size, support: Support)
  | storey_height
  | span
  | figure(Figure, Support)

// Fails with a Refusal that gives the field's range.
pub fn Field.edit_for(self, typed: Str, plan: Plan) -> Edit {
  match self {
    :tolerance => :set_tolerance(read(typed, "Tolerance", tolerance_limits))
    :pace(clip) => :set_pace(clip.id, read(typed, "Days a floor", pace_limits))
    :cast_height(floor, support) =>
      :set_cast_height(floor, support, read(typed, "A cast height", height_limits))
    :storey_height => :set_design(Design {
      ..plan.design,
      storey_height: read(typed, "Storey height", design.storey_height_limits),
    })
    :span =>
      :set_design(Design { ..plan.design, span: read(typed, "West to east", design.span_limits) })
    :figure(figure, support) => {
      var changed = plan.design
      set_figure(edit changed.supports.at(support), figure, typed)
      :set_design(changed)
    }

    // The limits of these two depend on the plan, so it's the edit that checks them.
    :length(clip) =>
      :resize_clip(clip.id, numbers.whole(typed) else fail Refusal.length_outside(clip.lane))
    :floors_cast => {
      count = read_count(typed) else fail Refusal.count_outside(Schedule(plan.clips).pours.size)
      if count < plan.cast.size { :uncast_down_to(count) } else { :cast_up_to(count) }
    }
  }
}

fn set_figure(edit figures: Figures, figure: Figure, typed: Str) {
  name = figure.label
  match figure {
    :stiffness => figures.stiffness = read(typed, name, design.stiffness_limits)
    :area => figures.area = read(typed, name, design.area_limits)
    :floor_load => figures.floor_load = read(typed, name, design.load_limits)
    :cladding_load => figures.cladding_load = read(typed, name, design.load_limits)
    :creep => figures.creep = read(typed, name, design.creep_limits)
    :half_time => figures.half_time = read(typed, name, design.half_time_limits)
    :shrinkage => figures.shrinkage = read(typed, name, design.shrinkage_limits)
  }
}

fn read<N: Typed + Number>(typed: Str, name: Str, limits: Limits<N>) -> N {
  numbers.within(typed, limits) else fail Refusal.bad_entry(name, numbers.allowed(limits))
}

fn read_count(typed: Str) -> Size? { Size.of(try numbers.whole(typed)) }
