// All that the browser keeps between visits. Puzzles are named by their slugs.
import json { Json }
import ./building { Address, Building, parse_address }
import ./sheet { Sheet }

pub data Progress {
  sheets: Map<Text, Sheet> = Map(),
  solved: Set<Text> = Set(),
  // The puzzle that was last opened in each building, with the newest at the end.
  visits: List<Text> = [],
}

Progress is Json

pub fn Progress.sheet_at(self, address: Address) -> Sheet {
  @sheets.get(address.slug()) else Sheet {}
}

pub fn Progress.keep(edit self, address: Address, work: Sheet) {
  if work == Sheet {} {
    _ = @sheets.swap_remove(address.slug())
  } else {
    @sheets[address.slug()] = work
  }
}

pub fn Progress.record_visit(edit self, address: Address) {
  @visits.retain(slug => parse_address(slug)?.building != address.building)
  @visits.push(address.slug())
}

pub fn Progress.last_visit(self) -> Address { @visited().last() else Address {} }

pub fn Progress.last_visit_to(self, kind: Building) -> Address {
  @visited().last_where(it => it.building == kind) else Address { building: kind }
}

fn Progress.visited(self) -> List<Address> { @visits.filter_map(slug => parse_address(slug)) }
