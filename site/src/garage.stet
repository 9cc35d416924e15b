// The designs that are kept between visits.
import json { Json }
import ./cast { Member, first_design }
import ./design { Design }

// A cone is saved under its name, and only once it has been changed.
pub type Garage { designs: Map<Text, Design> = Map() }
pub Garage is Json

pub fn Garage.new() -> Garage { Garage {} }

pub fn Garage.design(self, member: Member) -> Design {
  @designs.get(member.name) else first_design(member)
}

pub fn Garage.keep(edit self, member: Member, design: Design) { @designs[member.name] = design }

// Takes from another garage the designs that this one lacks.
pub fn Garage.fill_from(edit self, other: Garage) {
  for name, design in other.designs {
    if not @designs.has(name) { @designs[name] = design }
  }
}

// What can be read of a saved garage, and the cones that can't be.
pub data Salvage { garage: Garage, lost: List<Member> }

pub fn salvage(text: Str) -> Salvage {
  if json.try_decode<Garage>(text) is some(garage) { return Salvage { garage, lost: [] } }
  read_one_by_one(text) catch _ { Salvage { garage: Garage(), lost: Member.all } }
}

// This only fails if the text isn't JSON, or has no designs to go through.
fn read_one_by_one(text: Str) -> Salvage {
  saved = json.parse_with(text, json.Options { allow_duplicates: true, keep_deeper_raw: true })
  designs = saved.at("designs")
  var garage = Garage()
  for entry in designs.entries() {
    design = json.try_decode<Design>(entry.value.json()) else continue
    garage.designs[entry.name] = design
  }

  lost =
    Member.all.filter(it => designs.get(it.name) is not none and not garage.designs.has(it.name))
  Salvage { garage, lost }
}

pub fn Salvage.notice(self) -> Text? {
  names = @lost.map(it => it.title)
  last = try names.last()
  if names.size == Member.all.size {
    "None of the saved cones could be read, so all are back to their first designs."
  } else if names.size == 1 {
    "{last} couldn’t be read from what was saved, and is back to its first design."
  } else {
    "{names[..names.size - 1].join(", ")} and {last} couldn’t be read from what was saved, "
      + "and are back to their first designs."
  }
}
