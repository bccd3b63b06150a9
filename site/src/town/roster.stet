// Everyone who lives in Tamarack Falls. They're the same people every night.
import ./geography { Area, Shelter }

pub const households_per_area = 6
pub const household_count = 54

// A household's number is also the address of its home.
pub type HouseholdId = Int where 0 <= it < household_count

// No family below is larger than five.
pub type HouseholdSize = Int where 1 <= it <= 5

// A party is one household, or two that travel together.
pub type PartySize = Int where 1 <= it <= 10

pub data Family { surname: Text, names: List<Text> }

// Each neighborhood has six, in the order of Area. The first keeps its shelter, and the last is
// someone old who lives alone.
pub const families: List<Family> = [
  // North Hill
  named("Thibault", "Armand Lucille"),
  named("Keene", "Dale Joanne Cody Beth"),
  named("Sorensen", "Karin Nils Britt"),
  named("Hatch", "Wendell Fay"),
  named("Marchetti", "Gina Paul Nico Rosa Teo"),
  named("Ames", "Orpha"),
  // The Orchards
  named("Whitcomb", "Harlan Bev"),
  named("Delgado", "Marisol Hector Ana Luis"),
  named("Fisk", "Tom Carol Jamie"),
  named("Yoder", "Ruth Eli Sam Leah"),
  named("Crane", "Philip Edie"),
  named("Lyman", "Chester"),
  // Millside
  named("Kowalski", "Stan Dot"),
  named("Gagnon", "Renee Marc Sophie Luc"),
  named("Tran", "Linh Minh Kim"),
  named("Doyle", "Frank Maureen Sean Erin Pat"),
  named("Bixby", "Lorna Gus"),
  named("Novak", "Irma"),
  // Quarry End
  named("Lindqvist", "Astrid Per"),
  named("Rizzo", "Sal Connie Vin"),
  named("Mabry", "Curtis Denise Andre Tasha"),
  named("Stroud", "Hank Willa"),
  named("Pelkey", "Tammy Ron Shawn"),
  named("Gault", "Amos"),
  // Pine Hollow
  named("Okafor", "Ngozi Emeka"),
  named("Burke", "Colleen Jim Molly Jack"),
  named("Tuttle", "Vern Arlene"),
  named("Sayles", "Robin Chris Wren"),
  named("LaRoche", "Guy Annette Remy Claire"),
  named("Peabody", "Hazel"),
  // The Village
  named("Brennan", "Michael Nora"),
  named("Patel", "Anjali Raj Mira Dev"),
  named("Alden", "Warren Grace"),
  named("Feldman", "Naomi Josh Ari"),
  named("Cobb", "Darlene Ray Tess Billy"),
  named("Thayer", "Winifred"),
  // School Hill
  named("Dunleavy", "Barb Ken"),
  named("Nakamura", "Glenn Amy Kenji"),
  named("Royce", "Paula Doug Heather Kyle"),
  named("Bell", "Otis Yvonne"),
  named("Haddad", "Samir Leila Omar Dina"),
  named("Quimby", "Everett"),
  // Depot Square
  named("Castellano", "Rosie Lou"),
  named("Finch", "Marty Sue Danny"),
  named("Oakes", "Trudy Walt"),
  named("Silva", "Tony Ines Bruno Lia Rafa"),
  named("McCabe", "Sheila Don Katie"),
  named("Duffy", "Leo"),
  // The Flats
  named("Pruitt", "Mavis Earl"),
  named("Benoit", "Andy Michelle Josie Max"),
  named("Greer", "Loretta Cal Dee"),
  named("Ostrow", "Nate Becky Owen Lily"),
  named("Varney", "Bud Peg"),
  named("Sprague", "Alma"),
]

fn named(surname: Str, names: Str) -> Family {
  Family { surname, names: names.split(' ').list().map(name => "{name}") }
}

pub const every_household: List<HouseholdId> =
  List.filled_by(household_count, id => HouseholdId(id))

pub fn family(id: HouseholdId) -> read Family { families[id] }

pub fn size(id: HouseholdId) -> HouseholdSize { families[id].names.size }

pub fn headcount(households: [HouseholdId]) -> Int { households.sum(size) }

pub fn home_area(id: HouseholdId) -> Area { Area.all[id / households_per_area] }

pub fn households_of(area: Area) -> List<HouseholdId> {
  every_household.filter(id => home_area(id) == area)
}

pub fn keeper_of(shelter: Shelter) -> HouseholdId {
  claim home_area(result) == shelter.area and shelter_at(result) == shelter

  Int(shelter.area) * households_per_area
}

pub fn elder_of(area: Area) -> HouseholdId { (Int(area) + 1) * households_per_area - 1 }

pub fn is_elder(id: HouseholdId) -> Bool { id == elder_of(home_area(id)) }

pub fn shelter_at(address: HouseholdId) -> Shelter? {
  if address % households_per_area == 0 { home_area(address).shelter() } else { none }
}

expect families.size == household_count
expect Set.of(families.map(each_family => each_family.surname)).size == household_count
expect family(keeper_of(:cottage)).surname == "Pruitt"
expect Area.all.all(area => size(elder_of(area)) == 1)
