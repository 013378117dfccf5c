// The scheduled mail services, and the bags that they carry.
import json { Json }
import ./calendar { Day, Weekday, weekday }
import ./towns { Town }

pub type Vehicle = train | ship
pub type Nights = Int where 1 <= it <= 2

// A line runs between towns a and b. `from_a` and `from_b` have a letter for each evening of the
// week, from Monday, on which it leaves that end.
pub table Line | vehicle: Vehicle | a: Town   | b: Town | nights: Nights | from_a: Str | from_b: Str {
  night_owl    | :train           | :farthing | :brine  | 1              | "MTWTFS-"   | "MTWTFS-"
  upland       | :train           | :farthing | :marram | 1              | "M-W-F-S"   | "-T-T-S-"
  southern     | :train           | :farthing | :dimity | 1              | "-T-T-S-"   | "M-W-F-S"
  dawdler      | :train           | :marram   | :amble  | 1              | "-T-T-S-"   | "M-W-F--"
  ember        | :train           | :marram   | :cinder | 1              | "MTWTFSS"   | "MTWTFSS"
  clifftop     | :train           | :amble    | :brine  | 1              | "-T-T-S-"   | "M-W-F-S"
  orchard      | :train           | :cinder   | :dimity | 1              | "M-W-F--"   | "-T-T--S"
  puffin       | :train           | :eider    | :gannet | 1              | "MTWTFSS"   | "MTWTFSS"
  whisper      | :train           | :gannet   | :hush   | 1              | "-T-T-S-"   | "M-W-F-S"
  whistler     | :train           | :jetsam   | :kettle | 1              | "MTWTFS-"   | "MTWTFS-"
  sleeper      | :train           | :kettle   | :lull   | 1              | "-T-T-SS"   | "M-W-F--"
  penny        | :ship            | :farthing | :inkle  | 1              | "M-W-F--"   | "-T-T-S-"
  albatross    | :ship            | :brine    | :eider  | 2              | "-T-T-S-"   | "M--T-S-"
  herring      | :ship            | :dimity   | :jetsam | 2              | "M-W-F-S"   | "-T--F-S"
  tern         | :ship            | :inkle    | :eider  | 1              | "-T--F-S"   | "M-W--S-"
  minnow       | :ship            | :inkle    | :jetsam | 1              | "-T-T-S-"   | "M-W-F--"
  patience     | :ship            | :inkle    | :hush   | 2              | "M--T-S-"   | "-T--F--"
  lullaby      | :ship            | :hush     | :lull   | 1              | "M-W-F-S"   | "-T-T-S-"
  west_wind    | :ship            | :amble    | :cinder | 1              | "M--T--S"   | "-T--FS-"
}

pub fn Line.serves(self, town: Town) -> Bool { town == @a or town == @b }

pub fn Line.other_end(self, town: Town) -> Town {
  if town == @a { @b } else { @a }
}

pub fn Line.leaves(self, town: Town, evening: Weekday) -> Bool {
  evenings = if town == @a { @from_a } else { @from_b }
  @serves(town) and evenings[Int(evening)] != '-'
}

// One departure. There's no way to make a bag for a service that isn't in the timetable.
pub data Bag { line: Line, from: Town, to: Town, leaves: Day, arrives: Day }
  where line.leaves(from, weekday(leaves))
    and to == line.other_end(from)
    and to != from
    and leaves < arrives
    and arrives - line.nights == leaves

pub Bag is Json

// The bag that goes the same way on another evening, if the line runs then.
pub fn Bag.on_evening(self, evening: Day) -> Bag? {
  claim every bag: Bag {
    (result == bag) == (go_same_way(bag, self) and bag.leaves == evening)
  }

  if not @line.leaves(@from, weekday(evening)) { return none }
  Bag { ..self, leaves: evening, arrives: evening + @line.nights }
}

pub spec fn go_same_way(bag: Bag, other: Bag) -> Bool {
  bag.line == other.line and bag.from == other.from
}

// The first bag on each line out of a town, from the evening of `day` on, soonest first.
pub fn next_bags(town: Town, day: Day) -> List<Bag> {
  claim every bag in result { bag.from == town and bag.leaves >= day }

  // No line is left out, and none has an earlier bag.
  claim every bag: Bag {
    if bag.from == town and bag.leaves >= day { has_bag_by(result, bag.line, bag.leaves) }
  }

  var bags = List<Bag>()
  for leaves in day..day + 7 {
    invariant every evening in day..leaves {
      every line: Line {
        if line.leaves(town, weekday(evening)) { has_bag_by(bags, line, evening) }
      }
    }

    for done, line in Line.all {
      invariant every bag in bags { bag.from == town and day <= bag.leaves <= leaves }
      invariant every evening in day..leaves {
        every other: Line {
          if other.leaves(town, weekday(evening)) { has_bag_by(bags, other, evening) }
        }
      }

      invariant every other in Line.all[..done] {
        if other.leaves(town, weekday(leaves)) { has_bag_by(bags, other, leaves) }
      }

      if line.leaves(town, weekday(leaves)) and not bags.any(bag => bag.line == line) {
        to = line.other_end(town)
        bags.push(Bag { line, from: town, to, leaves, arrives: leaves + line.nights })
      }
    }
  }

  prove every bag: Bag {
    if bag.from == town and bag.leaves >= day { has_bag_by(bags, bag.line, bag.leaves) }
  } by {
    // The line also ran on the same weekday of the week that was searched.
    evening = day + (bag.leaves - day) % 7
    prove has_bag_by(bags, bag.line, evening)
  }

  bags
}

pub spec fn has_bag_by(bags: [Bag], line: Line, day: Int) -> Bool {
  any bag in bags { bag.line == line and bag.leaves <= day }
}

pub fn next_bag(from: Town, to: Town, day: Day) -> Bag? {
  next_bags(from, day).first_where(bag => bag.to == to)
}

pub fn line_between(one: Town, other: Town) -> Line? {
  Line.all.first_where(line => line.serves(one) and line.other_end(one) == other)
}
