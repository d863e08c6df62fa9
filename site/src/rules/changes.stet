// The player's last changes of clothes, and how to take each one back.
import ./cast { Animal, Garment }
import ./diary { Step }
import ./family { Family, Worn }
import ./life { after }

// The garment goes on the animal, or comes off if it was being worn. `worn` and `held` are what
// everyone had on just before, and what was in hand.
pub data Change { garment: Garment, animal: Animal, worn: List<Worn>, held: Garment? }

fn Change.place(self) -> Int? { @worn.find_where(worn => worn.garment == @garment) }

pub fn Change.step(self) -> Step {
  if @place() is none { :put_on(@garment, @animal) } else { :take_off(@garment) }
}

pub fn Change.step_back(self) -> Step {
  at = @place() else return :take_off(@garment)
  :put_back(@garment, @worn[at].by, @worn.get(at + 1)?.garment)
}

// The family is dressed just as the change left it.
pub fn Change.is_latest(self, family: Family) -> Bool {
  family.worn
    == if @place() is none {
      @worn + [Worn { garment: @garment, by: @animal }]
    } else {
      @worn.filter(worn => worn.garment != @garment)
    }
}

// Taking a change back gives everyone just the garments that they had before it, in the same order,
// whatever has happened to the dye. So the change before it is the latest again.
pub proof fn takes_back(change: Change, was: Family, later: Family) {
  require change.worn == was.worn and change.is_latest(later)
  claim if after(was, change.step()) returns changed { change.is_latest(changed) }
  claim if after(later, change.step_back()) returns back {
    back.worn == was.worn and every animal: Animal { back.outfit(animal) == was.outfit(animal) }
  }

  proof if change.place() is some(at) {
    leaves_only_its_place(was.worn, change.garment, at)
    others = later.worn.filter(worn => worn.garment != change.garment)
    prove others == was.worn.without(at)
    next = was.worn.get(at + 1)?.garment
    prove (others.find_where(worn => worn.garment == next) else others.size) == at
    prove others[..at] + [was.worn[at]] + others[at..] == was.worn
  } else {
    prove later.worn.filter(worn => worn.garment != change.garment) == was.worn
  }
}

proof fn leaves_only_its_place(all: [Worn], garment: Garment, at: Int) {
  require 0 <= at < all.size
  require every i, worn in all { (worn.garment == garment) == (i == at) }
  claim all.filter(worn => worn.garment != garment) == all.without(at)

  if at < all.size - 1 { leaves_only_its_place(all[..all.size - 1], garment, at) }
}

const most_changes = 10

// The latest is last.
pub type Changes { pub readonly all: List<Change> }
  claim @all.size <= most_changes

pub fn Changes.new() -> Changes {
  claim result.all.is_empty()

  Changes { all: [] }
}

pub fn Changes.add(edit self, change: Change) {
  claim @all == (old @all)[max(0, old @all.size - 9)..] + [change]

  if @all.size == most_changes { _ = @all.remove(0) }
  @all.push(change)
}

pub fn Changes.drop_latest(edit self) {
  require not @all.is_empty()
  claim @all == (old @all)[..old @all.size - 1]

  _ = @all.pop()
}
