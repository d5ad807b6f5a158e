// Names for invented households, since a person is harder to overlook than three numbers.
import ../../share/region { Household }

// The lengths have no common factor, so every pairing comes up.
const given_names: List<Text> = [
  "Dana", "Amir", "Noor", "Tomas", "Ines", "Kofi", "Mei", "Owen", "Priya", "Luca", "Yara", "Elias",
  "Sana",
]

const family_names: List<Text> = [
  "Okafor", "Lindqvist", "Moreau", "Tanaka", "Alvarez", "Novak", "Haddad", "Brennan", "Rossi",
  "Iyer", "Kowalski",
]

// The same household gets the same name on everyone's screen.
pub fn name(household: Household) -> Text {
  seed = household.income + household.age * 17 + household.dependents * 59
  "{given_names[seed % given_names.size]} {family_names[seed % family_names.size]}"
}
