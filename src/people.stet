// The residents and their routines.
import ./clock { Minute }
import ./village { Place, Spot }

// A routine has a place for each two hours of the day. Each name has an initial of its own, which
// stands for that resident on the map and in the notebook. In company, a resident gossips
// about once in every `gossip_minutes`.
pub table Resident | label: Str | job: Str       | gossip_minutes: Int | routine: [Place; 5] {
  agnes            | "Agnes"    | "baker"        | 180                 | [:bakery, :bakery, :green, :post_office, :tavern]
  bert             | "Bert"     | "landlord"     | 120                 | [:bakery, :tavern, :tavern, :pond, :tavern]
  clem             | "Clem"     | "vicar"        | 360                 | [:church, :school, :hall, :farm, :church]
  dot              | "Dot"      | "postmistress" | 75                  | [:post_office, :post_office, :tavern, :bakery, :church]
  ezra             | "Ezra"     | "blacksmith"   | 600                 | [:forge, :farm, :tavern, :forge, :forge]
  flo              | "Flo"      | "farmer"       | 300                 | [:forge, :farm, :green, :farm, :tavern]
  gus              | "Gus"      | "constable"    | 300                 | [:green, :bakery, :pond, :forge, :green]
  hattie           | "Hattie"   | "teacher"      | 300                 | [:school, :school, :hall, :pond, :church]
  ivor             | "Ivor"     | "mayor"        | 180                 | [:post_office, :green, :hall, :pond, :tavern]
  june             | "June"     | "doctor"       | 600                 | [:church, :post_office, :tavern, :farm, :green]
  kit              | "Kit"      | "paper boy"    | 120                 | [:green, :school, :pond, :bakery, :green]
  len              | "Len"      | "angler"       | 240                 | [:pond, :tavern, :pond, :post_office, :forge]
}

const stint_minutes = 120

pub fn Resident.initial(self) -> Str { @label.first_bytes(1) }

// Returns when this resident sets off for that place in their routine. Some run early and some
// late, so that the lanes are never empty for long.
pub fn Resident.stint_start(self, stint: Size) -> Minute {
  if stint == 0 { return clock.morning }
  minutes_late = Int(self) * 25 % 60 - 30
  clock.morning + stint * stint_minutes + minutes_late
}

// Everyone who visits a place has a spot of their own there.
pub fn Resident.spot_at(self, place: Place) -> Spot {
  visitors = Resident.all.filter(other => other.routine.has(place))
  place.spots()[visitors.find(self) else panic("the place is in the resident's routine")]
}

pub type Person = comic | resident(Resident)

pub const everyone: List<Person> = Resident.all.map(one => Person.resident(one)) + [Person.comic]

// The player is the comic.
pub fn Person.label(self) -> Str {
  match self {
    :comic => "you"
    :resident(resident) => resident.label
  }
}
