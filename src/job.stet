// What there is to do: the layout of the press, the inks and the sizes wanted.

// One thing that a station does to a shirt.
pub type Step = print(color: Text) | dry | cool

pub type Station = load | work(Step) | empty | unload

pub type CoolingStops = Int where 0 <= it <= 100
pub type Quantity = Int where 1 <= it <= 1_000_000_000
pub type Count = Int where 0 <= it <= 1_000_000_000  // what a size may be changed to during a run

// A layer of ink is either left wet for the next, or dried and then cooled for some stops.
pub type Finish = wet | dried(cooling_stops: CoolingStops)

pub data Ink { color: Text, finish: Finish }

pub data OrderLine { size_name: Text, wanted: Quantity }

pub type Seconds = Int where 0 <= it

// How long the press may stand still.
pub data Limits {
  wet: Seconds = 120,  // in all, between a print and its drying, before the ink skins over
  warm: Seconds = 5,   // with a shirt under a heater, before it loses its cooling or its ink sets
  heat: Seconds = 30,  // with a shirt under a heater, before it scorches
  jam: Seconds = 300,  // waiting for a station to clear, before the press halts
}

// The screens are wiped after each batch of shirts that are printed on wet ink.
pub data Wiping { shirts: Quantity, seconds: Seconds }

// A job that its press can do.
pub type Job {
  pub readonly stations: List<Station>,
  pub readonly recipe: List<Step>,  // what each shirt needs, in order
  pub readonly order: List<OrderLine>,
  pub readonly limits: Limits,
  pub readonly wiping: Wiping?,
}
  claim is_loop(@stations)
  claim every step in @recipe { @stations.has(:work(step)) }
  claim dries_before_cooling(@recipe)
  claim @recipe.last() is not some(:print(_))

// Whether no cooling comes straight after a print, so that a shirt which loses it isn't wet again.
spec fn dries_before_cooling(recipe: [Step]) -> Bool {
  every at in 1..recipe.size { recipe[at] is not :cool or recipe[at - 1] is not :print(_) }
}

pub type Unworkable = bad_ends | no_inks | ends_wet | no_sizes | no_station(Step)

pub fn Job.new(
  take stations: List<Station>,
  inks: [Ink],
  take order: List<OrderLine>,
  limits: Limits,
  wiping: Wiping?,
) -> Job {
  claim if succeeds { result.recipe == layers(inks) }
  claim if succeeds {
    result.stations == old stations and result.order == old order and result.limits == limits
  }

  // Screens only pick up wet ink.
  claim if succeeds {
    result.wiping == if inks.all(ink => ink.finish is :dried(_)) { none } else { wiping }
  }

  // Only a job that the press can't do is refused.
  claim succeeds
    == (is_loop(old stations)
      and inks.last() is some(Ink { finish: :dried(_), .. })
      and (old order).size > 0
      and every step in layers(inks) { (old stations).has(:work(step)) })

  if not is_loop(stations) { fail Unworkable.bad_ends }
  last_ink = inks.last() else fail Unworkable.no_inks
  if last_ink.finish is :wet { fail Unworkable.ends_wet }
  if order.is_empty() { fail Unworkable.no_sizes }

  recipe = recipe_for(inks)
  for step in recipe {
    if not stations.has(:work(step)) { fail Unworkable.no_station(step) }
  }

  has_wet_ink = inks.any(ink => ink.finish is :wet)
  Job { stations, recipe, order, limits, wiping: if has_wet_ink { wiping } else { none } }
}

// Returns the size's position in the order.
pub fn Job.line_of(self, size_name: Str) -> Size? {
  claim if result is some(line) {
    line < @order.size and @order[line].size_name == size_name
  } else {
    every ordered in @order { ordered.size_name != size_name }
  }

  @order.find_where(ordered => ordered.size_name == size_name)
}

// Whether shirts go on at the first station, come off at the last, and do neither anywhere else.
fn is_loop(stations: [Station]) -> Bool {
  stations.size >= 2 and every at in 0..stations.size {
    (stations[at] is :load) == (at == 0) and (stations[at] is :unload) == (at == stations.size - 1)
  }
}

// Each ink once and in order. One that isn't left wet is followed by its drying and all of its
// cooling.
spec fn layers(inks: [Ink]) -> [Step] {
  inks.flat_map(ink => match ink.finish {
    :wet => [Step.print(ink.color)]
    :dried(stops) => [Step.print(ink.color), Step.dry] + range_list(0, stops).map(_ => Step.cool)
  })
}

fn recipe_for(inks: [Ink]) -> List<Step> {
  claim result == layers(inks)
  claim dries_before_cooling(result)

  var recipe = List<Step>()
  for ink in inks {
    recipe.push(:print(ink.color))
    if ink.finish is :dried(cooling_stops) {
      recipe.push(:dry)
      recipe.grow_by(cooling_stops, :cool)
    }
  }

  recipe
}

pub fn Step.label(self) -> Text {
  match self {
    :print(color) => "print {color}"
    :dry => "dry"
    :cool => "cool"
  }
}

pub fn Station.label(self) -> Text {
  match self {
    :load => "load"
    :work(step) => step.label()
    :empty => "empty"
    :unload => "unload"
  }
}

pub Unworkable is Shown {
  fn text(self) -> Text {
    match self {
      :bad_ends => "the first station, and no other, has to load, and the last has to unload"
      :no_inks => "there are no inks"
      :ends_wet => "the last ink has to be dried"
      :no_sizes => "there are no sizes"
      :no_station(step) => "the inks need a line `station {step.label()}`"
    }
  }
}
