// What comes of a thread, as it's told to Odile.

// Something that turns up in the office, and that people can have heard about.
pub table Prop | sighting: Str {
  chairs       | "a great many chairs"
  no_chairs    | "nowhere to sit"
  yacht        | "a postcard of a yacht"
  spaghetti    | "a vat of spaghetti"
  new_sign     | "a new name on the wall"
  hive         | "jars of honey"
  swarm        | "bees"
  fire         | "a modest fire"
  statue       | "a golden paper clip"
  poster       | "your chair on a magazine cover"
  alpaca       | "an alpaca"
  border       | "a border"
  no_coffee    | "no coffee"
  picket       | "a picket line"
  pond         | "ducks"
  party        | "a mirror ball"
  committee    | "a committee"
  ball_pit     | "plastic balls"
  cutout       | "your cardboard double"
  goose        | "a goose"
  slide        | "a slide"
  dinosaur     | "a dinosaur"
  airship      | "an airship"
}

// How much one report can raise you in Odile's eyes.
pub type Merit = Int where -4 <= it <= 4

// `clears` is a prop that the news takes away.
pub data News { headline: Text, merit: Merit, prop: Prop? = none, clears: Prop? = none }
