// All that the browser keeps between visits. Puzzles are named by their slugs.
import json { Json }
import ./building { Address, Building, parse_address }
import ./sheet { Sheet }

pub data Progress {
  sheets: Map<Text, Sheet> = Map(),
  solved: Set<Text> = Set(),
  // The puzzle that was last opened in each building, with the newest at the end.
  visits: List<Text> = [],
}

Progress is Json

pub fn Progress.sheet_at(self, address: Address) -> Sheet {
  @sheets.get(address.slug()) else Sheet {}
}

pub fn Progress.keep(edit self, address: Address, work: Sheet) {
  if work == Sheet {} {
    _ = @sheets.swap_remove(address.slug())
  } else {
    @sheets[address.slug()] = work
  }
}

pub fn Progress.record_visit(edit self, address: Address) {
  @visits.retain(slug => parse_address(slug)?.building != address.building)
  @visits.push(address.slug())
}

pub fn Progress.last_visit(self) -> Address { @visited().last() else Address {} }

pub fn Progress.last_visit_to(self, kind: Building) -> Address {
  @visited().last_where(it => it.building == kind) else Address { building: kind }
}

fn Progress.visited(self) -> List<Address> { @visits.filter_map(slug => parse_address(slug)) }

// Takes in all that can be read of a damaged save, and leaves the rest as it was. Each sheet is
// read whole, or not at all.
pub fn Progress.salvage(edit self, text: Str) {
  // One entry that repeats a name, or is nested too deep, mustn't fail the whole text.
  options = json.Options { allow_duplicates: true, keep_deeper_raw: true }
  save = json.parse_with(text, options) catch _ { return }

  if save.at("sheets").as_object() is some(entries) {
    known = replace(edit @sheets, Map())
    for entry in entries {
      readable = json.try_decode<Sheet>(entry.value.json())
      @sheets[entry.name] = readable else known.get(entry.name) else continue
    }
  }

  for slug in save.at("solved").as_list() else json.no_items {
    _ = @solved.add(slug.as_text() else continue)
  }

  for slug in save.at("visits").as_list() else json.no_items {
    @record_visit(parse_address(slug.as_text() else continue) else continue)
  }
}
