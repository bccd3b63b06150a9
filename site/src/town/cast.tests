// The households that the tests call by name. An old person who lives alone goes by their first.
import ./roster { HouseholdId }

// North Hill
pub const thibaults: HouseholdId = 0
pub const keenes: HouseholdId = 1
pub const sorensens: HouseholdId = 2
pub const hatches: HouseholdId = 3
pub const marchettis: HouseholdId = 4
pub const orpha: HouseholdId = 5

// The Orchards
pub const whitcombs: HouseholdId = 6
pub const delgados: HouseholdId = 7
pub const fisks: HouseholdId = 8
pub const yoders: HouseholdId = 9
pub const cranes: HouseholdId = 10
pub const chester: HouseholdId = 11

// Millside
pub const gagnons: HouseholdId = 13
pub const trans: HouseholdId = 14
pub const bixbys: HouseholdId = 16

// The Village
pub const brennans: HouseholdId = 30
pub const patels: HouseholdId = 31
pub const aldens: HouseholdId = 32
pub const cobbs: HouseholdId = 34
pub const winifred: HouseholdId = 35

// School Hill
pub const dunleavys: HouseholdId = 36
pub const nakamuras: HouseholdId = 37
pub const royces: HouseholdId = 38
pub const bells: HouseholdId = 39
pub const everett: HouseholdId = 41

// Depot Square
pub const finches: HouseholdId = 43
pub const oakeses: HouseholdId = 44
pub const silvas: HouseholdId = 45
pub const leo: HouseholdId = 47

// The Flats
pub const pruitts: HouseholdId = 48
pub const benoits: HouseholdId = 49
pub const greers: HouseholdId = 50
pub const ostrows: HouseholdId = 51
pub const alma: HouseholdId = 53
