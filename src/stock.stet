// The scallops on the seabed, and the ledger of how their numbers change in a year.
import json { Json }
import ./bay { Age, age_count, age_groups, bed_count }
import ./dredging { Area, Count }

pub type ByAge<T> = List<T> where it.size == age_count
pub type ByBed<T> = List<T> where it.size == bed_count

pub type Stock = ByBed<ByAge<Count>>

// What the year did to an age group, before it ages.
pub data Toll { opening: Count, caught: Count, died: Count } where caught + died <= opening

pub fn Toll.survivors(self) -> Count { @opening - @caught - @died }

// The part of the scallops that dredges would crush if they never stopped towing.
const crushed_percent = 40

// `tows` is the whole fleet's on this bed. Dredges also crush scallops that they don't land, even
// those too young to be seen.
pub fn toll(opening: Count, caught: Count, age: Age, tows: u32, area: Area) -> Toll {
  require caught <= opening
  claim result.opening == opening and result.caught == caught

  left = opening - caught
  natural = left * age_groups[age].natural_death_percent / 100
  crushed = (left - natural) * crushed_percent / 100 * Int(tows) / (Int(tows) + area)
  Toll { opening, caught, died: natural + crushed }
}

// One line of the ledger: an age group on one bed, over one year.
pub data Movement is Json {
  opening: Count,
  caught: Count,
  died: Count,
  aged_out: Count,
  aged_in: Count,
  settled: Count,
  closing: Count,
}

pub type Ledger = ByBed<ByAge<Movement>>

// Each count changes by just what's recorded. Aging only hands a group's survivors to the next, and
// settlement only adds to the youngest.
pub spec fn adds_up(lines: [Movement]) -> Bool {
  every age, line in lines {
    line.closing
        == line.opening - line.caught - line.died - line.aged_out + line.aged_in + line.settled
      and line.caught + line.died + line.aged_out <= line.opening
      and line.aged_in == (if age == 0 { 0 } else { lines[age - 1].aged_out })
      and (age == 0 or line.settled == 0)
      and (age < lines.size - 1 or line.aged_out == 0)
  }
}

// Ends the year on one bed: the survivors grow a year older, and the spat settle.
pub fn turn_over(tolls: ByAge<Toll>, spat: Count) -> ByAge<Movement> {
  require tolls[age_count - 1].survivors() == 0
  claim adds_up(result)
  claim every age, line in result {
    line.opening == tolls[age].opening and line.caught == tolls[age].caught
  }

  // No scallop appears from nowhere or goes missing.
  claim result.sum(line => line.closing)
    == tolls.sum(each => each.opening - each.caught - each.died) + spat

  List.filled_by(age_count, age => {
    Toll { opening, caught, died } = tolls[age]
    aged_in = if age == 0 { 0 } else { tolls[age - 1].survivors() }
    settled = if age == 0 { spat } else { 0 }
    Movement {
      opening,
      caught,
      died,
      aged_out: tolls[age].survivors(),
      aged_in,
      settled,
      closing: aged_in + settled,
    }
  })
}

pub fn closing_stock(ledger: Ledger) -> Stock {
  claim every bed, lines in ledger {
    every age, line in lines { result[bed][age] == line.closing }
  }

  ledger.map(lines => lines.map(line => line.closing))
}

pub fn meat_grams(counts: ByAge<Count>) -> Int {
  claim result == range_list(0, age_count).sum(age => counts[age] * age_groups[age].meat_grams)

  var grams = 0
  for age, count in counts { grams += count * Int(age_groups[age].meat_grams) }
  grams
}
