// A save, and ways to damage it, for other tests to use.

pub const whole_save = `{"job":"belfry","plans":{`
  + `"porch":{"pace":33,"aims":[{"angle":61,"strength":71},{"angle":62,"strength":72}]},`
  + `"nave":{"pace":34,"aims":[{"angle":63,"strength":73},{"angle":64,"strength":74},`
  + `{"angle":65,"strength":75}]}},`
  + `"bests":{"porch":{"laid":12,"ticks":2500},"nave":{"laid":20,"ticks":2000}}}`

pub type Entry = job | plan | best

// Each part's text is in `whole_save` just once. The plan and the best are the porch's.
pub table Part | belongs_to: Entry | text: Str {
  job          | :job              | `"belfry"`
  pace         | :plan             | `33`
  angle        | :plan             | `61`
  aims         | :plan             | `[{"angle":61,"strength":71},{"angle":62,"strength":72}]`
  laid         | :best             | `12`
  ticks        | :best             | `2500`
  score        | :best             | `{"laid":12,"ticks":2500}`
}

pub const junk: List<Text> = [`-1`, `1.5`, `1e40`, `"crypt"`, `null`, `{}`, `[7]`]
