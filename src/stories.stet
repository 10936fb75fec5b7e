// Everything that can go wrong in the village. Only some of it does on any one day.
import ./people { Resident }
import ./village { Place }

pub type Theme = food | stuck | wet | animals | noise | words | clothes

pub table Story | title: Str         | victim: Resident | place: Place | theme: Theme {
  wedding_cake  | "Agnes's cake"     | :agnes           | :bakery      | :food
  postbox       | "Agnes's letter"   | :agnes           | :post_office | :stuck
  barrel        | "Bert's barrel"    | :bert            | :tavern      | :wet
  swan          | "Bert's swan"      | :bert            | :pond        | :animals
  bell_rope     | "Clem's bell"      | :clem            | :church      | :noise
  sermon        | "Clem's sermon"    | :clem            | :farm        | :animals
  kettle        | "Dot's kettle"     | :dot             | :post_office | :words
  teeth         | "Dot's teeth"      | :dot             | :bakery      | :food
  horseshoe     | "Ezra's pocket"    | :ezra            | :forge       | :clothes
  duckling      | "Ezra's scream"    | :ezra            | :farm        | :noise
  pumpkin       | "Flo's pumpkin"    | :flo             | :green       | :food
  pig           | "Flo's pig"        | :flo             | :farm        | :animals
  handcuffs     | "Gus's handcuffs"  | :gus             | :green       | :stuck
  tarts         | "Gus's tart thief" | :gus             | :bakery      | :food
  spelling      | "Hattie's lesson"  | :hattie          | :school      | :words
  safety_talk   | "Hattie's talk"    | :hattie          | :pond        | :wet
  wig           | "Ivor's wig"       | :ivor            | :green       | :clothes
  ribbon        | "Ivor's ribbon"    | :ivor            | :hall        | :clothes
  organ         | "June's nap"       | :june            | :church      | :noise
  handwriting   | "June's list"      | :june            | :post_office | :words
  tuba          | "Kit's tuba"       | :kit             | :school      | :stuck
  bicycle       | "Kit's bicycle"    | :kit             | :pond        | :wet
  pike          | "Len's big catch"  | :len             | :pond        | :wet
  doorway       | "Len's tall tale"  | :len             | :tavern      | :stuck
}

pub table what_happened(story: Story) -> Str {
  :wedding_cake => "Agnes sat down for a rest, on the wedding cake."
  :postbox      => "Agnes thought better of a letter, and got her arm stuck in the postbox."
  :barrel       => "Bert tapped a barrel, and took nine gallons of bitter in the face."
  :swan         => "Bert told a swan that it was barred, and it chased him up a willow."
  :bell_rope    => "Clem caught his belt in the bell rope, and rang thirty-one o'clock."
  :sermon       => "A goat ate Clem's sermon while he was blessing it."
  :kettle       => "Dot steamed open a letter. It said: STOP READING MY LETTERS, DOT."
  :teeth        => "Dot tried a toffee bun, and put it back with her teeth still in it."
  :horseshoe    => "Ezra put a horseshoe in his back pocket for luck. It was still glowing."
  :duckling     => "Ezra, who can lift an anvil, met a duckling and screamed for a full minute."
  :pumpkin      => "Flo's prize pumpkin split at the weighing, and a flatiron fell out."
  :pig          => "Flo's pig ran between her legs, and took her twice round the yard, backward."
  :handcuffs    => "Gus showed off his new handcuffs, and locked himself to the pump."
  :tarts        => "Gus searched the bakery for a tart thief, with jam all over his mustache."
  :spelling     => "Hattie wrote SPELING MATTERS on the blackboard, and underlined it twice."
  :safety_talk  => "Hattie stepped back to finish her talk on pond safety, and fell in."
  :wig          => "A crow took Ivor's wig in mid-speech, and laid an egg in it."
  :ribbon       => "Ivor went to cut a ribbon, and cut his own suspenders. Down it all came."
  :organ        => "June dozed off on the organ keys, and held one chord for eleven minutes."
  :handwriting  => "June misread her own shopping list, and asked for two stamps after meals."
  :tuba         => "Kit looked for his gum in the school tuba, and couldn't get his head out."
  :bicycle      => "Kit took both hands off the handlebars, and delivered forty papers to the pond."
  :pike         => "Len fought a monster pike for an hour. It was his own boat, and he sank it."
  :doorway      => "Len showed how big the fish was, and wedged himself in the pub door."
}

expect Story.all.all(story => story.victim.routine.has(story.place))
expect Resident.all.all(resident => Story.all.count(story => story.victim == resident) == 2)
